import ./helpers { pasted }

fn flaw_in(line: Str) -> Flaw? {
  _ = read_line(1, line.replace("|", "\t")) catch flaw { return flaw }
  none
}

test flaw_in {
  "A||Walter|4 May"                 => none
  "A||Walter|29 February|40|SICK|x" => none
  "A||Walter|4 May|||"              => none
  "A||Walter|4 May||||"             => some(:extra_column)
  "A||Walter|4 May|1|sick|x|y"      => some(:extra_column)
  "A|Walter|4 May"                  => some(:missing_column)
  "|2 Mill Lane|Walter|4 May"       => some(:asked_by)
  "\u{3164}||Walter|4 May"          => some(:asked_by)
  "A||...|4 May"                    => some(:name_to_read)
  "A||Walter|"                      => some(:date)
  "A||Walter|May 4"                 => some(:date)
  "A||Walter|4 Mar"                 => some(:date)
  "A||Walter|4 May 1987"            => some(:date)
  "A||Walter|-4 May"                => some(:date)
  "A||Walter|0 May"                 => some(:day_of_month)
  "A||Walter|30 February"           => some(:day_of_month)
  "A||Walter|31 April"              => some(:day_of_month)
  "A||Walter|4 May|0"               => some(:days)
  "A||Walter|4 May|41"              => some(:days)
  "A||Walter|4 May|three"           => some(:days)
  "A||Walter|4 May||dead"           => some(:intention)
}

test "each column may be as long as the form allows, and no longer" {
  (column, most, flaw) = each(
    (0, 100, Flaw.asked_by),
    (1, 300, Flaw.address),
    (2, 100, Flaw.name_to_read),
    (6, 100, Flaw.said_as),
  )

  var columns: List<Text> = ["A", "", "Walter", "4 May", "", "", ""]
  columns[column] = " {"é".repeat(most)} "
  expect flaw_in(columns.join("|")) is none
  columns[column] = "é".repeat(most + 1)
  expect flaw_in(columns.join("|")) == flaw
}

test "blank lines are skipped but numbered, and the last three columns have defaults" {
  paste = read(pasted([
    "\r",
    "A||Walter|4 May\r",
    " |\u{a0}||",
    "A||Ada|32 May",
    "",
    "B||Joan|1 June|||",
    "",
  ]))
  expect paste.lines.map(it => it.number) == [2, 6] and paste.faults.map(it => it.line) == [4]
  for line in paste.lines {
    expect line.days == 1
      and line.wording == Wording { name: line.wording.name, intention: :departed }
  }
}

test "a paste has 1 to 1,000 lines, not counting blank ones" {
  line = each("A\t\tWalter\t4 May\n\n", "faulty\n\n")
  paste = read(line.repeat(1_000))
  expect paste.lines.size + paste.faults.size == 1_000
  expect read(line.repeat(1_001)) fails e and e.message.contains("1,000 lines")
  expect read(" \n\t\n") fails e and e.message.contains("at least one")
}

type Padding = Int where 0 <= it <= 2

test "a line reads back as it was written, whatever its spaces and capitals" (
  anniversary: Anniversary,
  days: Days,
  intention: Intention,
  padding: Padding,
  is_in_capitals: Bool,
) {
  (date, word) = (anniversary.in_words(), Text(intention.name))
  columns: List<Text> = [
    "Mrs  Hale",
    "2 Mill Lane",
    "\"Walt\" Hale",
    if is_in_capitals { date.upper_ascii() } else { date.lower_ascii() },
    "{days}",
    if is_in_capitals { word.upper_ascii() } else { word },
    "WALL-ter",
  ]

  spaces = " \u{a0}".repeat(padding)
  expect read(columns.map(column => "{spaces}{column}{spaces}").join("\t")).lines == [
    Line {
      number: 1,
      who: Correspondent { name: "Mrs  Hale", address: "2 Mill Lane" },
      wording: Wording { name: "\"Walt\" Hale", intention, said_as: "WALL-ter" },
      anniversary,
      days,
    },
  ]
}
