// The great feasts of the Western church, which are offered to the guest master to save typing.
import time { Date }
import ../share/dates
import ../share/wording { Name }

pub data Feast { key date: Date, name: Name }

pub fn great_feasts(year: Int) -> List<Feast> {
  easter = easter_day(year)
  [
    Feast { date: on(year, 1, 6), name: "Epiphany" },
    Feast { date: on(year, 2, 2), name: "Candlemas" },
    Feast { date: annunciation(year), name: "Annunciation" },
    Feast { date: dates.later(easter, -7), name: "Palm Sunday" },
    Feast { date: dates.later(easter, -3), name: "Maundy Thursday" },
    Feast { date: dates.later(easter, -2), name: "Good Friday" },
    Feast { date: dates.later(easter, -1), name: "Holy Saturday" },
    Feast { date: easter, name: "Easter Day" },
    Feast { date: dates.later(easter, 39), name: "Ascension" },
    Feast { date: dates.later(easter, 49), name: "Pentecost" },
    Feast { date: dates.later(easter, 56), name: "Trinity Sunday" },
    Feast { date: on(year, 6, 29), name: "Saints Peter and Paul" },
    Feast { date: on(year, 8, 6), name: "Transfiguration" },
    Feast { date: on(year, 8, 15), name: "Assumption" },
    Feast { date: on(year, 11, 1), name: "All Saints" },
    Feast { date: on(year, 12, 25), name: "Christmas Day" },
  ]
}

// It gives way to Holy Week, to Easter week and to a Sunday of Lent.
fn annunciation(year: Int) -> Date {
  date = on(year, 3, 25)
  easter = easter_day(year)
  if date >= dates.later(easter, -7) { return dates.later(easter, 8) }
  if dates.days_since_sunday(date) == 0 { dates.later(date, 1) } else { date }
}

// Gauss's method, in Lichtenberg's form. Its days count on from 1 March, so 32 is 1 April.
fn easter_day(year: Int) -> Date {
  (century, golden) = (year / 100, year % 19)
  skipped_leap_days = (3 * century + 3) / 4
  moon_shift = 15 + skipped_leap_days - (8 * century + 13) / 25
  moon = (19 * golden + moon_shift) % 30
  full_moon = 21 + moon - (moon + golden / 11) / 29
  first_sunday = 7 - (year + year / 4 + 2 - skipped_leap_days) % 7
  easter = full_moon + 7 - (full_moon - first_sunday) % 7
  dates.later(on(year, 3, 1), easter - 1)
}

fn on(year: Int, month: Int, day: Int) -> Date {
  Date.of(year, month, day) else panic("that date is in every year")
}

test "Easter agrees with the published tables, including its earliest and latest dates" {
  expect [1954, 1981, 2027, 2028, 2029, 2038, 2285].map(year => "{easter_day(year)}").join(" ")
    == "1954-04-18 1981-04-19 2027-03-28 2028-04-16 2029-04-01 2038-04-25 2285-03-22"
}

test "the Annunciation moves out of Holy Week, and off a Sunday" {
  expect [2012, 2027, 2028, 2029].map(year => "{annunciation(year)}").join(" ")
    == "2012-03-26 2027-04-05 2028-03-25 2029-04-09"
}
