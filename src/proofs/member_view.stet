// What the claims say of the schedule that a member is sent. Only claims call these.
part of member_view

import zone { LocalTime }
import ../brief

// Whether these are the gatherings that have begun and are still shown, and then the coming dates,
// each with the host whose turn it is.
pub spec fn is_schedule_of(shown: [Gathering], circle: Circle, clock: LocalTime) -> Bool {
  held = shown.size - brief.coming_dates(circle, clock).size
  held >= 0 and are_still_shown(shown[..held], circle, clock) and every turn, it in shown[held..] {
    not it.is_held
      and it.date == brief.coming_dates(circle, clock)[turn]
      and it.host.id == brief.coming_host(circle, clock, turn)
  }
}

// One that has begun is shown once, until its midnight, as long as its host is a member.
spec fn are_still_shown(shown: [Gathering], circle: Circle, clock: LocalTime) -> Bool {
  shown.all_distinct(it => it.date)
    and shown.all(it => it.is_held and it.host.id == brief.held_by(circle, it.date, clock))
    and every date: Date {
      shown.any(it => it.date == date)
        == (clock.date <= date
          and brief.held_by(circle, date, clock) is some(id)
          and circle.members.has(id))
    }
}
