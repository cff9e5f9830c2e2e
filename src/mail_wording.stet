// How a mail puts dates into words. The page has its reader's locale to go by, and a mail doesn't.
import time { Date, TimeOfDay }
import zone
import ../share/ethiopian

// As in "Friday 2 April 2027".
pub fn day(date: Date) -> Text { zone.format("%A %-d %B %Y", date.start_of_day()) }

pub fn both_calendars(date: Date) -> Text { "{day(date)} ({ethiopian.month_and_day(date)})" }

pub fn month(date: Date) -> Text { zone.format("%B %Y", date.start_of_day()) }

pub fn time_of_day(at: TimeOfDay) -> Text { "{at.hour.zero_pad(2)}:{at.minute.zero_pad(2)}" }
