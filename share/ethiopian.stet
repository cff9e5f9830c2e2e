// The Ethiopian calendar, and the saints whose feasts come round in each of its months.
import time

// Twelve months have 30 days each, and Pagume has five or six.
pub data Date { year: Int, month: Int, day: Int } where 1 <= @month <= 13

const month_names: [Str; 13] = [
  "Meskerem", "Tikimt", "Hidar", "Tahsas", "Tir", "Yekatit", "Megabit", "Miyazya", "Ginbot", "Sene",
  "Hamle", "Nehase", "Pagume",
]

const days_in_four_years = 1_461
const days_from_year_zero_to_1970 = 716_732

pub fn date(gregorian: time.Date) -> Date {
  days = gregorian.day_number() + days_from_year_zero_to_1970
  day_of_cycle = days.floor_mod(days_in_four_years)
  year_of_cycle = min(day_of_cycle / 365, 3)  // The fourth year has the leap day.
  day_of_year = day_of_cycle - 365 * year_of_cycle
  Date {
    year: 4 * days.floor_div(days_in_four_years) + year_of_cycle,
    month: day_of_year / 30 + 1,
    day: day_of_year % 30 + 1,
  }
}

// As in "Megabit 12".
pub fn month_and_day(gregorian: time.Date) -> Text {
  Date { month, day, .. } = date(gregorian)
  "{month_names[month - 1]} {day}"
}

pub table Patron | title: Str                 | feast_day: Int {
  lideta         | "Lideta Mariam"            | 1
  baeta          | "Ba'eta Mariam"            | 3
  abo            | "Abune Gebre Menfes Kidus" | 5
  arsema         | "Kidist Arsema"            | 6
  selassie       | "Kidist Selassie"          | 7
  meskel         | "Meskel"                   | 10
  hana           | "Kidist Hana"              | 11
  mikael         | "Kidus Mikael"             | 12
  rufael         | "Kidus Rufael"             | 13
  aregawi        | "Abune Aregawi"            | 14
  kirkos         | "Kidus Kirkos"             | 15
  kidane_mihret  | "Kidane Mihret"            | 16
  estifanos      | "Kidus Estifanos"          | 17
  gabriel        | "Kidus Gabriel"            | 19
  mariam         | "Kidist Mariam"            | 21
  urael          | "Kidus Urael"              | 22
  giorgis        | "Kidus Giorgis"            | 23
  tekle_haymanot | "Abune Tekle Haymanot"     | 24
  merkorios      | "Kidus Merkorios"          | 25
  medhane_alem   | "Medhane Alem"             | 27
  amanuel        | "Amanuel"                  | 28
  bale_wold      | "Bale Wold"                | 29
  yohannes       | "Kidus Yohannes"           | 30
}
