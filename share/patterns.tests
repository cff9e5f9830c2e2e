fn dates_from(first: Str, pattern: Pattern, patron: Patron) -> List<Text> {
  year_of_dates(pattern, patron, Date.parse(first) else panic("not a date")).map(date => "{date}")
}

test "Mikael's feast comes every 30 days, and waits out Pagume" {
  dates = dates_from("2027-03-01", :feast_day, :mikael)
  expect dates.size == 12
  expect dates[..2] == ["2027-03-21", "2027-04-20"]
  expect dates[5..7] == ["2027-08-18", "2027-09-23"]
}

test "a feast that's early in the month isn't kept again in Pagume" {
  expect dates_from("2027-08-01", :feast_day, :lideta)[..2] == ["2027-08-07", "2027-09-12"]
}

test "a feast that falls on the chosen weekday is kept that day" {
  expect dates_from("2027-03-01", :sunday_after, :mikael)[..2] == ["2027-03-21", "2027-04-25"]
  expect dates_from("2027-03-01", :saturday_after, :mikael)[..2] == ["2027-03-27", "2027-04-24"]
}

test "first Sundays go by the Gregorian month" {
  expect dates_from("2027-03-08", :first_sunday, :mikael)[..2] == ["2027-04-04", "2027-05-02"]
}
