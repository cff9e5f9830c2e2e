fn converted(text: Str) -> (Int, Text) {
  gregorian = time.Date.parse(text) else panic("not a date")
  (date(gregorian).year, month_and_day(gregorian))
}

test "well-known days fall where they should" {
  expect converted("2007-09-12") == (2000, "Meskerem 1")  // The millennium
  expect converted("1896-03-01") == (1888, "Yekatit 23")  // Adwa
  expect converted("2027-01-07") == (2019, "Tahsas 29")   // Genna
  expect converted("2027-01-19") == (2019, "Tir 11")      // Timket
}

test "Pagume has a sixth day in every fourth year" {
  expect converted("2026-09-10") == (2018, "Pagume 5")
  expect converted("2026-09-11") == (2019, "Meskerem 1")
  expect converted("2027-09-11") == (2019, "Pagume 6")
  expect converted("2027-09-12") == (2020, "Meskerem 1")
}
