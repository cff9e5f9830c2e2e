// Lemmas about a circle.
part of circle

import ../state { State }

// An admission counts off the gatherings that have begun, and then adds the member.
pub proof fn joining_keeps_turns(
  earlier: Circle,
  later: Circle,
  id: Text,
  is_host: Bool,
  clock: LocalTime,
) {
  require later == earlier.as_of(clock).with_member(id, clock, is_host: is_host)
  claim later.members == earlier.members + [id]
  claim brief.keeps_next_three(earlier, later, clock)
  claim if is_host { brief.hosts_after_everyone(earlier, later, id, clock) }

  prove later.dates.count(date => brief.has_begun(later, date, clock)) == 0

  if is_host { hosting_keeps_turns(earlier, later, id, clock) }
}

// This is for a newcomer, or for an excused member who hosts again.
pub proof fn hosting_keeps_turns(earlier: Circle, later: Circle, id: Text, clock: LocalTime) {
  require later.dates == earlier.as_of(clock).dates and later.profile == earlier.profile
  require later.rotation.host(brief.newcomers_turn(earlier, clock)) == id
  require every turn in 0..brief.newcomers_turn(earlier, clock) {
    later.rotation.host(turn) == earlier.as_of(clock).rotation.host(turn)
  }

  claim brief.keeps_next_three(earlier, later, clock)
  claim brief.hosts_after_everyone(earlier, later, id, clock)

  prove later.dates.count(date => brief.has_begun(later, date, clock)) == 0

  current = earlier.as_of(clock).rotation
  prove every host in earlier.rotation.order { current.order.has(host) }
  prove every host in current.order {
    current.next_turn_of(host) is some(turn)
      and turn < brief.newcomers_turn(earlier, clock)
      and brief.coming_host(later, clock, turn) == host
  }
}

pub proof fn joining_fits_as_foreseen(
  db: State,
  earlier: Circle,
  later: Circle,
  id: Text,
  clock: LocalTime,
) {
  require later == earlier.as_of(clock).with_member(id, clock)
  claim brief.everyone_fits(db.households, later.members, later.rotation.order)
    == brief.would_fit(db, id, earlier)

  prove later.members == earlier.members + [id]
  prove every host in later.members { earlier.as_of(clock).is_host(host) == earlier.is_host(host) }
  prove every host in later.members { later.is_host(host) == (earlier.is_host(host) or host == id) }
  prove every host in later.members {
    later.is_host(host) == (earlier.rotation.order + [id]).has(host)
  }
}
