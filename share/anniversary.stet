// When a name is remembered each year.
import time { Date }
import ./dates

pub const a_leap_year = 2000

// Forty days is the longest customary commemoration.
pub const longest_run = 40

pub type Days = Int where 1 <= it <= longest_run, "Choose from 1 to 40 days."

pub type DayOfMonth = Int where 1 <= it <= 31, "Enter a day from 1 to 31."

pub data Anniversary { month: time.Month, day: DayOfMonth }
  where day <= time.days_in_month(a_leap_year, month), "That month doesn't have so many days."

// In a common year, 29 February is kept on the 28th.
pub fn Anniversary.in_year(self, year: Int) -> Date {
  spec is_leap_year = year % 4 == 0 and (year % 100 != 0 or year % 400 == 0)
  claim result.year == year and result.month == @month
  claim result.day == if (@month, @day) == (2, 29) and not is_leap_year { 28 } else { @day }

  day = min(@day, time.days_in_month(year, @month))
  Date.of(year, @month, day) else panic("the book ends before the year 10000")
}

pub fn Anniversary.next_after(self, today: Date) -> Date {
  claim result > today and result == @in_year(result.year)
  claim every year in 0..result.year { @in_year(year) <= today }

  this_year = @in_year(today.year)
  if this_year > today { this_year } else { @in_year(today.year + 1) }
}

pub fn Anniversary.in_words(self) -> Text { "{@day} {dates.month_name(@month)}" }

pub fn each_year(anniversary: Anniversary, days: Days) -> Text {
  if days == 1 {
    "Each year on {anniversary.in_words()}"
  } else {
    "Each year for {days} days from {anniversary.in_words()}"
  }
}

test "29 February is kept on the 28th in a common year" {
  leap_day = Anniversary { month: 2, day: 29 }
  expect "{leap_day.in_year(2027)} {leap_day.in_year(2028)}" == "2027-02-28 2028-02-29"
}

test "an anniversary that's today comes next in a year" {
  today = Date { year: 2027, month: 3, day: 1 }
  expect "{Anniversary { month: 3, day: 1 }.next_after(today)}" == "2028-03-01"
  expect "{Anniversary { month: 3, day: 2 }.next_after(today)}" == "2027-03-02"
}
