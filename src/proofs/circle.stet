// Lemmas about a circle.
part of circle

// An admission counts off the gatherings that have passed, and then adds the member.
pub proof fn joining_keeps_turns(
  earlier: Circle,
  later: Circle,
  id: Text,
  is_host: Bool,
  today: Date,
) {
  require later == earlier.as_of(today).with_member(id, is_host: is_host)
  claim later.members == earlier.members + [id]
  claim brief.keeps_next_three(earlier, later, today)
  claim if is_host { brief.hosts_after_everyone(earlier, later, id, today) }

  prove later.dates.count(date => date < today) == 0

  current = earlier.as_of(today).rotation
  prove every host in earlier.rotation.order { current.order.has(host) }
  prove every host in current.order {
    if is_host {
      later.rotation.next_turn_of(host) is some(turn)
        and brief.coming_host(later, today, turn) == host
    }
  }
}
