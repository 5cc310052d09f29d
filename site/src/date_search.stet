// Finds the dates in a search. A data table looks for each word by itself, anywhere in a row, so it
// would find "4 May" in a row that shows "14 May", or "20 May" and 4 days.
import text_search
import time

const punctuation = ascii_set(".,;:()")
const months: List<Text> = time.month_names.map(name => name.lower_ascii())

// A month, with its day, its year or both. `day` may be a run, such as "4–6".
pub type WrittenDate { day: Text?, month: Text, year: Text? }

// Reads "4 May 2027", "4 May", "May 4" and "May 2027". A month alone is left to the table, since
// "Mar" may be the start of Mary.
pub fn dates_in(text: Str) -> List<WrittenDate> {
  folded = text_search.fold(text)
  words = folded.words().list().map(word => word.trim_chars(punctuation))
  var found = List<WrittenDate>()
  for at, word in words {
    month = month_called(word) else continue
    day_at = [at - 1, at + 1].first_where(near => words.get(near) is some(it) and is_day(it))
    day = day_at.map(near => Text(words[near]))
    year_at = max(at, day_at else at) + 1
    year: Text? = if words.get(year_at) is some(it) and is_year(it) { it } else { none }
    if day is not none or year is not none { found.push(WrittenDate { day, month, year }) }
  }

  found
}

// Whether each date that's sought is in one of a row's cells.
pub fn are_shown(sought: [WrittenDate], cells: [Text]) -> Bool {
  sought.all(date => cells.any(cell => dates_in(cell).any(shown => date.is_part_of(shown))))
}

fn WrittenDate.is_part_of(self, other: WrittenDate) -> Bool {
  @month == other.month
    and (@day is none or @day == other.day)
    and (@year is none or @year == other.year)
}

// Three letters are enough to tell the months apart.
fn month_called(word: Str) -> Text? {
  if word.size < 3 { return none }
  months.first_where(name => name.starts_with(word))
}

fn is_day(word: Str) -> Bool {
  word.split_text("–").all(part => is_number(part) and part.size <= 2)
}

fn is_year(word: Str) -> Bool { is_number(word) and word.size == 4 }
fn is_number(word: Str) -> Bool { word.parse_digits(10) is not none }
