// How the screens put dates, turns and counts into words.
import locale
import time { Date }
import ../../share/ethiopian
import ../../src/circle { Profile, Turn }

pub fn people(count: Int) -> Text { count.with_noun("person", "people") }
pub fn households(count: Int) -> Text { count.with_noun("household", "households") }
pub fn guests(count: Int) -> Text { count.with_noun("guest", "guests") }
pub fn gatherings(count: Int) -> Text { count.with_noun("gathering", "gatherings") }

pub fn day(date: Date) -> Text { "{locale.date(date, :short_weekday)}, {locale.date(date)}" }

pub fn both_calendars(date: Date) -> Text { "{day(date)} · {ethiopian.month_and_day(date)}" }

pub fn turn_as_label(turn: Turn) -> Text {
  match turn.when {
    :on(date) => day(date)
    :around(date) => "Around {locale.date(date, :month_and_year)}"
    :unscheduled => "No dates yet"
  }
}

pub fn turn_in_sentence(turn: Turn) -> Text {
  match turn.when {
    :on(date) => "on {day(date)}"
    :around(date) => "around {locale.date(date, :month_and_year)}"
    :unscheduled if turn.gatherings_before == 0 => "at the next gathering"
    :unscheduled => "after {gatherings(turn.gatherings_before)}"
  }
}

pub fn summary(profile: Profile) -> Text {
  "In honor of {profile.patron.title} · {profile.neighborhood} · Meets at {locale.time(profile.starts_at)}"
}
