// Lemmas about a circle.
part of circle

import ../state { State }

// An admission counts off the gatherings that have begun, and then adds the member.
pub proof fn joining_keeps_turns(
  earlier: Circle,
  later: Circle,
  id: Text,
  is_host: Bool,
  clock: LocalTime,
) {
  require later == earlier.as_of(clock).with_member(id, clock, is_host: is_host)
  claim later.members == earlier.members + [id]
  claim brief.keeps_next_three(earlier, later, clock)
  claim if is_host { brief.hosts_after_everyone(earlier, later, id, clock) }

  prove later.dates.count(date => brief.has_begun(later, date, clock)) == 0

  if is_host { hosting_keeps_turns(earlier, later, id, clock) }
}

// This is for a newcomer, or for an excused member who hosts again.
pub proof fn hosting_keeps_turns(earlier: Circle, later: Circle, id: Text, clock: LocalTime) {
  require later.dates == earlier.as_of(clock).dates and later.profile == earlier.profile
  require later.rotation.host(brief.newcomers_turn(earlier, clock)) == id
  require every turn in 0..brief.newcomers_turn(earlier, clock) {
    later.rotation.host(turn) == earlier.as_of(clock).rotation.host(turn)
  }

  claim brief.keeps_next_three(earlier, later, clock)
  claim brief.hosts_after_everyone(earlier, later, id, clock)

  prove later.dates.count(date => brief.has_begun(later, date, clock)) == 0

  current = earlier.as_of(clock).rotation
  prove every host in earlier.rotation.order { current.order.has(host) }
  prove every host in current.order {
    current.next_turn_of(host) is some(turn)
      and turn < brief.newcomers_turn(earlier, clock)
      and brief.coming_host(later, clock, turn) == host
  }
}

pub proof fn joining_fits_as_foreseen(db: State, earlier: Circle, later: Circle, id: Text) {
  require later.members == earlier.members + [id]
  require every host: Text { later.is_host(host) == (earlier.is_host(host) or host == id) }
  claim brief.everyone_fits(db.households, later.members, later.rotation.order)
    == brief.would_fit(db, id, earlier)

  prove every host in later.members {
    later.is_host(host) == (earlier.rotation.order + [id]).has(host)
  }
}

// ## A welcome, at the end or after a host

pub proof fn the_end_is_as_shown(earlier: Circle, later: Circle, id: Text, clock: LocalTime) {
  require later == earlier.as_of(clock).with_member(id, clock)
  claim every host: Text { later.is_host(host) == (earlier.is_host(host) or host == id) }
  claim if earlier.is_sound() and not earlier.members.has(id) {
    brief.keeps_sequence(earlier, later, id, clock)
      and brief.gets_turn_shown(earlier, later, id, none, clock, clock)
  }
}

pub proof fn following_keeps_turns(
  earlier: Circle,
  later: Circle,
  id: Text,
  host: Text,
  clock: LocalTime,
) {
  require earlier.as_of(clock).is_host(host)
  require later == earlier.as_of(clock).with_follower(id, host, clock)
  claim later.members == earlier.members + [id]
  claim every other: Text {
    later.is_host(other) == (earlier.is_host(other) or other == id)
  }

  claim brief.keeps_next_three(earlier, later, clock)
  claim if earlier.is_sound() and not earlier.members.has(id) {
    brief.keeps_sequence(earlier, later, id, clock)
      and brief.follows_host(later, id, host, clock)
      and brief.gets_turn_shown(earlier, later, id, host, clock, clock)
  }

  prove later.dates.count(date => brief.has_begun(later, date, clock)) == 0
}

pub proof fn turn_shown_stands(
  earlier: Circle,
  later: Circle,
  id: Text,
  follows: Text?,
  then: LocalTime,
  clock: LocalTime,
) {
  spec stands = earlier.is_sound()
    and brief.gets_turn_shown(earlier, later, id, follows, clock, clock)
    and brief.no_day_has_come(earlier, then, clock)
    and (follows is not none or not earlier.has_end_moved(then, clock))
  claim if stands {
    brief.gets_turn_shown(earlier, later, id, follows, then, clock)
  }

  if stands {
    only_that_days_can_begin(earlier, earlier.dates, then, clock)
  }
}

// Until another gathering's day comes, the only one that can begin is that day's, which was
// promised.
proof fn only_that_days_can_begin(
  circle: Circle,
  dates: [Date],
  then: LocalTime,
  clock: LocalTime,
) {
  require are_ascending(dates), brief.no_day_has_come(circle, then, clock)
  require every date in dates { circle.dates.has(date) }

  spec was_to_come = dates.has(then.date) and not brief.has_begun(circle, then.date, then)
  spec is_to_come = dates.has(clock.date) and not brief.has_begun(circle, clock.date, clock)
  claim dates.count(date => brief.has_begun(circle, date, then)) + Int(was_to_come)
    == dates.count(date => brief.has_begun(circle, date, clock)) + Int(is_to_come)
  claim was_to_come or not is_to_come

  if dates.size > 0 {
    only_that_days_can_begin(circle, dates[..dates.size - 1], then, clock)
  }
}
