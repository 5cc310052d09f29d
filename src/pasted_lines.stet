// Reads the lines that a guest master pastes from a spreadsheet. This knows nothing of the book.
import calls
import time
import unicode
import ../share/anniversary { Anniversary, Days, a_leap_year }
import ../share/correspondent { Address, Correspondent }
import ../share/dates
import ../share/wording { Intention, Name, Pronunciation, Wording }
import ./names

const most_lines = 1_000
const most_columns = 7

// Lines are numbered from 1, and blank ones have their numbers too.
pub data Line {
  number: Int,
  who: Correspondent,
  wording: Wording,
  anniversary: Anniversary,
  days: Days,
}

pub data Fault { key line: Int, reason: Text }

// Each line that isn't blank is in one of these lists, in its order.
pub data Paste { lines: List<Line> = [], faults: List<Fault> = [] }

// Fails only if there are no lines, or too many.
pub fn read(text: Str) -> Paste {
  var paste = Paste {}, number = 0
  for typed in text.split('\n') {
    number += 1
    if unicode.trim(typed).is_empty() { continue }
    if paste.lines.size + paste.faults.size == most_lines {
      fail calls.invalid("Paste up to {most_lines.with_commas()} lines at a time.")
    }

    paste.lines.push(read_line(number, typed) catch flaw {
      paste.faults.push(Fault { line: number, reason: flaw.reason })
      continue
    })
  }

  if paste == Paste {} { fail calls.invalid("Paste at least one line.") }
  paste
}

table Flaw       | reason: Str {
  extra_column   | "There are more than seven columns."
  missing_column | "There should be at least four columns, with tabs between them: asked by, address, name and date."
  asked_by       | "Who asked needs a letter or digit, and can have up to 100 characters."
  address        | "The address can have up to 300 characters."
  name_to_read   | "The name to be read needs a letter or digit, and can have up to 100 characters."
  date           | "The date should be a day and a month, such as 4 May."
  day_of_month   | "That month doesn't have that day."
  days           | "The days should be a number from 1 to 40."
  intention      | "The intention should be departed, living, sick or thanksgiving."
  said_as        | "How to say it can have up to 100 characters."
}

fn read_line(number: Int, typed: Str) -> Line {
  var columns = List<Str>()
  for column in typed.split('\t') {
    if columns.size == most_columns { fail Flaw.extra_column }
    columns.push(unicode.trim(column))
  }

  if columns.size < 4 { fail Flaw.missing_column }
  while columns.size < most_columns { columns.push("") }
  [asked_by, address, name, date, days, intention, said_as] = columns else never

  who = Correspondent {
    name: read_name(asked_by) else fail Flaw.asked_by,
    address: Address.of(address) else fail Flaw.address,
  }

  name_to_read = read_name(name) else fail Flaw.name_to_read
  Line {
    number,
    who,
    anniversary: read_date(date),
    days: read_days(days) else fail Flaw.days,
    wording: Wording {
      name: name_to_read,
      intention: read_intention(intention) else fail Flaw.intention,
      said_as: Pronunciation.of(said_as) else fail Flaw.said_as,
    },
  }
}

fn read_name(text: Str) -> Name? {
  name = try Name.of(text)
  if names.has_letter_or_digit(name) { name } else { none }
}

fn read_date(text: Str) -> Anniversary {
  [day_text, month_text] = unicode.words(text) else fail Flaw.date
  day = day_text.bytes.parse_digits(10) else fail Flaw.date
  for month in 1..=12 {
    if not dates.month_name(month).equals_no_case_ascii(month_text) { continue }
    if not (1 <= day <= time.days_in_month(a_leap_year, month)) { fail Flaw.day_of_month }
    return Anniversary { month, day }
  }

  fail Flaw.date
}

fn read_days(text: Str) -> Days? {
  if text.is_empty() { 1 } else { Days.of(try text.bytes.parse_digits(10)) }
}

fn read_intention(text: Str) -> Intention? {
  if text.is_empty() { Intention.departed } else { Intention.from_name(text.lower_ascii()) }
}
