// The usual ways to choose a mahber's dates, so that a leader can enter a year of them at once.
import time { Date }
import ./ethiopian { Patron }

pub table Pattern | label: Str {
  feast_day       | "On the feast day itself"
  saturday_after  | "The Saturday on or after the feast"
  sunday_after    | "The Sunday on or after the feast"
  first_sunday    | "The first Sunday of the month"
}

const saturday = 6
const sunday = 7

// The next twelve dates that fit the pattern, from `first` on.
pub fn year_of_dates(pattern: Pattern, patron: Patron, first: Date) -> List<Date> {
  last = first.plus_months(14) else return []
  var dates = first.through(last).filter(date => falls_on(pattern, patron, date))
  dates.truncate(12)
  dates
}

fn falls_on(pattern: Pattern, patron: Patron, date: Date) -> Bool {
  match pattern {
    :feast_day => is_feast(patron, date)
    :saturday_after => date.weekday() == saturday and is_in_feast_week(patron, date)
    :sunday_after => date.weekday() == sunday and is_in_feast_week(patron, date)
    :first_sunday => date.weekday() == sunday and date.day <= 7
  }
}

// Pagume is left out, or a circle would meet twice within a week.
fn is_feast(patron: Patron, date: Date) -> Bool {
  ethiopian.Date { month, day, .. } = ethiopian.date(date)
  day == patron.feast_day and month <= 12
}

fn is_in_feast_week(patron: Patron, date: Date) -> Bool {
  start = date.plus_days(-6) else return false
  start.through(date).any(day => is_feast(patron, day))
}
