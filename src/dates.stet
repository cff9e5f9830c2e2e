// A leader's changes to the meeting dates. Hosts follow the order and not the dates, so nobody
// loses a turn when a date is canceled.
import calls
import time { Date }
import server/backend { Now, User }
import ./access
import ./brief
import ./circle { Circle, are_ascending }
import ./state { State }

const most_days_ahead = 3 * 365 + 1

// A date that the circle already has is left as it is.
export mutation add(user: User, edit db: State, now: Now, circle_id: Text, dates: List<Date>) {
  claim if succeeds {
    brief.keeps_hosts(old db, db, circle_id, (old db).clock(now))
  }

  place = access.leaders_place_in(db, user, now, circle_id)
  check_are_coming(place, dates)
  db.circles.put(circle_id, with_dates(place, place.circle.dates + dates))
}

export mutation move(user: User, edit db: State, now: Now, circle_id: Text, from: Date, to: Date) {
  claim if succeeds {
    brief.keeps_hosts(old db, db, circle_id, (old db).clock(now))
  }

  place = access.leaders_place_in(db, user, now, circle_id)
  others = dates_without(place.circle, from)
  check_are_coming(place, [to])
  if others.has(to) { fail calls.invalid("The circle already meets on that day.") }
  db.circles.put(circle_id, with_dates(place, others + [to]))
}

export mutation cancel(user: User, edit db: State, now: Now, circle_id: Text, date: Date) {
  claim if succeeds {
    brief.keeps_hosts(old db, db, circle_id, (old db).clock(now))
  }

  place = access.leaders_place_in(db, user, now, circle_id)
  db.circles.put(circle_id, with_dates(place, dates_without(place.circle, date)))
}

fn check_are_coming(place: access.Place, dates: [Date]) {
  claim if succeeds {
    every date in dates { not brief.has_begun(place.circle, date, place.clock) }
  }

  today = place.clock.date
  for date in dates {
    if date < today { fail calls.invalid("That date has already passed.") }
    if place.circle.stage_of(date, place.clock) is not :ahead {
      fail calls.invalid("It's too late to add that day, since its starting time has come.")
    }

    if time.days_between(today, date) > most_days_ahead {
      fail calls.invalid("Choose dates within the next three years.")
    }
  }
}

fn dates_without(circle: Circle, date: Date) -> List<Date> {
  if not circle.dates.has(date) {
    fail calls.invalid(
      "That gathering has begun or has passed, or has already been moved or canceled."
    )
  }

  circle.dates.filter(other => other != date)
}

fn with_dates(place: access.Place, dates: [Date]) -> Circle {
  // A date that had begun would use up someone's turn.
  proved require every date in dates { not brief.has_begun(place.circle, date, place.clock) }
  claim result.dates.count(date => brief.has_begun(result, date, place.clock)) == 0

  claim result == Circle { ..place.circle, dates: result.dates }
  claim are_ascending(result.dates) and brief.has_none_begun(result, place.clock)
  claim if place.circle.is_sound() { result.is_sound() }
  claim every date: Date { result.dates.has(date) == dates.has(date) }

  var distinct = List<Date>()
  sorted = dates.sorted()
  for done, date in sorted {
    invariant are_ascending(distinct) and distinct.last() == sorted[..done].last()
    invariant every known: Date { distinct.has(known) == sorted[..done].has(known) }

    if distinct.last() != date { distinct.push(date) }
  }

  Circle { ..place.circle, dates: distinct }
}
