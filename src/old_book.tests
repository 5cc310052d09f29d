import tasks
import test_tabs { css }
import server/scenarios { TestClient }
import ../share/anniversary { Anniversary }
import ../share/correspondent { Correspondent }
import ../share/wording { Wording }
import ./book
import ./book_helpers { append, narrow_book, promise }
import ./correspondents
import ./helpers {
  all_correspondents, asks, confirms, date, dates_of, four_lines, guest_master, invited, joined,
  mrs_hale, pasted, promised, redates, sets_limit, skip_to, writes_in,
}
import ./main { play }
import ./pasted_lines
import ./register
import ./state { Promise }
import ./years

// What the preview says of each line that it mentions.
fn previews(master: TestClient, lines: [Text]) -> List<Text> {
  match master.send(Server.old_book.preview(pasted(lines))) {
    :faulty(faults) => faults.map(it => "{it.line}: {it.reason}")
    :too_full(fault) => ["{fault.line}: no room"]
    :fits(placed) => placed.map(it => "{it.line}: {it.first.in_words()}")
  }
}

fn in_book(master: TestClient) -> List<Text> {
  master.send(Server.register.entries()).map(it => "{it.name} for {it.asked_by}")
}

test "a paste is previewed, saved in its order, and then repeats the book" with scenarios {
  play(() => {
    master = guest_master()
    _ = sets_limit(master, "2027-04-01", 1)
    expect previews(master, four_lines)
      == ["1: 4–6 May 2027", "2: 7 May 2027", "4: 29 February 2028"]
    expect in_book(master).is_empty() and all_correspondents(master).is_empty()

    expect confirms(master, four_lines) == 3
    expect in_book(master) == ["Walter for Mrs Hale", "Ada for Mr Okoro", "Joan for Mrs Hale"]
    expect all_correspondents(master) == ["Mrs Hale|2 Mill Lane|2", "Mr Okoro||1"]
    expect previews(master, four_lines)
      == [1, 2, 4].map(line => "{line}: {repeats.correspondent_refusal}")
  })
}

test "every faulty line is reported, and then nothing is saved" with scenarios {
  play(() => {
    master = guest_master()
    lines: List<Text> = [
      "A||Walter|4 May", "A||Ada|30 February", "A||Joan|1 June|41", "A||...|1 June",
      "a||WALTER|4 May",
    ]
    expect previews(master, lines) == [
      "2: That month doesn't have that day.",
      "3: The days should be a number from 1 to 40.",
      "4: The name to be read needs a letter or digit, and can have up to 100 characters.",
      "5: This repeats line 1.",
    ]

    expect confirms(master, lines) fails e and e.message.contains("Line 2")
    expect in_book(master).is_empty() and all_correspondents(master).is_empty()
  })
}

test "the first line that leaves the book too full is reported" with scenarios {
  play(() => {
    master = guest_master()
    _ = sets_limit(master, "2027-03-02", 1)
    lines = List.filled_by(each(10, 1_000), i => "A||Soul {i}|2 March|40")
    expect previews(master, lines) == ["10: no room"]
    expect confirms(master, lines) fails e and e.message.contains("Line 10: The book is too full")
    expect in_book(master).is_empty() and all_correspondents(master).is_empty()
    expect confirms(master, lines[..9]) == 9
  })
}

test "1,000 lines are taken, and 1,001 are refused" with scenarios {
  set_time_limit(2m)
  play(() => {
    master = guest_master()
    lines = List.filled_by(
      1_001,
      i => "Sender {i / 2}||Soul {i}|{i % 28 + 1} {dates.month_name(i % 12 + 1)}",
    )
    expect previews(master, lines) fails e and e.message.contains("1,000 lines")
    expect confirms(master, lines) fails e and e.message.contains("1,000 lines")
    expect confirms(master, lines[..1_000]) == 1_000
    expect in_book(master) == List.filled_by(1_000, i => "Soul {i} for Sender {i / 2}")
  })
}

test "confirming checks again, and goes after whatever was accepted since the preview"
    with scenarios {
  play(() => {
    master = guest_master()
    _ = sets_limit(master, "2027-04-01", 1)
    lines: List<Text> = ["Mr Okoro||Ada|4 May", "Mrs Hale|2 Mill Lane|Walter|4 May"]
    expect previews(master, lines) == ["1: 4 May 2027", "2: 5 May 2027"]
    _ = promised(master, joined("ann"), "Edith", 5, 4)
    _ = writes_in(master, mrs_hale, "Walter", 5, 4)
    expect confirms(master, lines) fails e and e.message.contains("Line 2")
    expect confirms(master, lines[..1]) == 1
    expect master.send(Server.register.entries())
        .map(it => "{it.name} {dates_of(master, it.request_id)[0]}")
      == ["Edith 4 May 2027", "Walter 5 May 2027", "Ada 6 May 2027"]
  })
}

test "of two guest masters who confirm the same lines at once, one is refused" with scenarios {
  play(() => {
    masters = [guest_master(), invited("bo", :guest_master).0]
    simulate(only: [], () => {
      replies =
        tasks.map_index(2, i => masters[i].post_call(Server.old_book.confirm(pasted(four_lines))))
      expect replies.count(reply => reply.status() == 200) == 1
      expect replies.count(reply => reply.contains("already has that name")) == 1
    })

    expect all_correspondents(masters[0]) == ["Mrs Hale|2 Mill Lane|2", "Mr Okoro||1"]
  })
}

test "a paste is saved whole or not at all, even if the server crashes or its disk fails"
    with scenarios {
  play(() => {
    master = guest_master()
    same_call = master.with_header("idempotency-key", "k1")
    _ = simulate(() => same_call.post_call(Server.old_book.confirm(pasted(four_lines))))
    expect (in_book(master).size, all_correspondents(master).size) is (0, 0) | (3, 2)
    expect confirms(same_call, four_lines) == 3
    expect in_book(master) == ["Walter for Mrs Hale", "Ada for Mr Okoro", "Joan for Mrs Hale"]
  })
}

test "the guest master pastes, mends a line, looks at the dates and confirms"
    with scenarios, test_tabs {
  play(() => {
    master = guest_master()
    _ = sets_limit(master, "2027-04-01", 1)
    office = master.open_tab("/book")
    office.click("Paste the old book")
    office.type(
      "Lines from a spreadsheet",
      pasted(four_lines + ["mr okoro||ADA|5 May", "A||Rex|31 June"]),
    )
    office.click("Preview")
    expect office.texts(css(".faults li"))
      == ["Line 5: This repeats line 2.", "Line 6: That month doesn't have that day."]
    expect office.count(css("button.primary")) == 0

    office.type("Lines from a spreadsheet", pasted(four_lines))
    expect office.count(css(".faults li")) == 2
    office.click("Preview")
    expect office.count(css(".faults li")) == 0
    expect office.texts(css("tbody td")).chunks(4).map(cells => cells.join("|")) == [
      "1|Walter|Mrs Hale|4–6 May 2027",
      "2|Ada|Mr Okoro|7 May 2027",
      "4|Joan|Mrs Hale|29 February 2028",
    ]

    office.type("Lines from a spreadsheet", pasted(four_lines[1..]))
    expect office.count(css("button.primary")) == 0
    office.type("Lines from a spreadsheet", pasted(four_lines))
    office.click("Confirm 3 promises")
    expect office.is_visible("3 promises have been written in.")
    expect office.texts(css(".row-link")) == ["Walter", "Ada", "Joan"]
  })
}

test "a paste that's refused when it's confirmed shows what's now in the way"
    with scenarios, test_tabs {
  play(() => {
    master = guest_master()
    office = master.open_tab("/old-book")
    office.type("Lines from a spreadsheet", pasted(four_lines))
    office.click("Preview")
    _ = confirms(master, four_lines[1..])
    office.click("Confirm 3 promises")
    expect office.texts(css(".faults b")) == ["Line 2:", "Line 4:"]
    expect office.screen().contains("Nothing was saved.")
    expect office.value("Lines from a spreadsheet") == pasted(four_lines)
  })
}

test "a new promise starts in the same year whether it's previewed, written in, asked for or corrected"
    with scenarios, test_tabs {
  play(() => {
    master = skip_to("2029-02-28")
    expect previews(master, ["Mrs Hale||Ada|29 February"]) == ["1: 28 February 2030"]
    ada = writes_in(master, mrs_hale, "Ada", 2, 29)
    expect dates_of(master, ada) == ["28 February 2030", "28 February 2031"]
    _ = asks(joined("ann"), "Edith", 2, 29)
    expect master.open_tab("/requests").texts(css(".dates")) == ["28 February 2030"]

    joan = writes_in(master, mrs_hale, "Joan", 3, 1)
    expect dates_of(master, joan)[0] == "1 March 2029"
    redates(master, joan, 2, 29)
    expect dates_of(master, joan)[0] == "28 February 2030"
  })
}

// With so few choices, lines often repeat each other, or want the same days.

table Sender | name: Str   | address: Str {
  hale       | "Mrs Hale"  | "2 Mill Lane"
  hale_again | "mrs  HALE" | "2 mill lane"
  other_hale | "Mrs Hale"  | ""
}

table Soul     | spelling: Str {
  walter       | "Walter"
  walter_again | "WALTER"
  ada          | "Ada"
  joan         | "Joan"
}

table When | month: Int | day: Int {
  today    | 3          | 1
  tomorrow | 3          | 2
  year_end | 12         | 31
  leap_day | 2          | 29
}

table Length | days: Int {
  one        | 1
  nine       | 9
  forty      | 40
}

data Wish { sender: Sender, soul: Soul, when: When, length: Length }

type Wishes = List<Wish> where 1 <= it.size <= 8

// How many runs of forty days are in the book already. Nine nearly fill it.
type Crowd = Int where 6 <= it <= 9

fn as_line(number: Int, wish: Wish) -> Line {
  Line {
    number,
    who: Correspondent { name: wish.sender.name, address: wish.sender.address },
    wording: Wording { name: wish.soul.spelling, intention: :departed },
    anniversary: Anniversary { month: wish.when.month, day: wish.when.day },
    days: wish.length.days,
  }
}

fn as_text(line: Line) -> Text {
  "{line.who.name}|{line.who.address}|{line.wording.name}|{line.anniversary.in_words()}|{line.days}"
}

// Plays a scene in a crowded book, and returns all that the guest master is then shown of it.
fn book_after(crowd: Crowd, scene: fn(TestClient) fails calls.CallError) -> List<Text> {
  var shown = List<Text>()
  play(() => {
    master = guest_master()
    _ = sets_limit(master, "2027-03-02", 1)
    _ = confirms(master, List.filled_by(crowd, i => "Mr Okoro||Soul {i}|2 March|40"))
    scene(master)
    shown = all_correspondents(master) + master.send(Server.register.entries()).map(it => {
      "{it.number} {it.name} {it.asked_by} {dates_of(master, it.request_id).join(", ")}"
    })
  })

  shown
}

test "a paste does exactly what writing in its lines one by one does, or nothing" (
  crowd: Crowd,
  wishes: Wishes,
) with scenarios {
  set_time_limit(3m)
  var taken = List<Text>(), first_dates = List<Text>(), refused = List<(Int, Text)>()
  lines = List.filled_by(wishes.size, i => as_line(i + 1, wishes[i]))
  singly = book_after(crowd, master => {
    for line in lines {
      writing_in =
        Server.correspondents.write_in(:typed(line.who), line.wording, line.anniversary, line.days)
      first = master.send(writing_in) catch refusal {
        refused.push((taken.size + 1, (taken + [as_text(line)]).join("\n")))
        continue
      }

      taken.push(as_text(line))
      first_dates.push("{taken.size}: {first.dates.in_words()}")
    }
  })

  at_once = book_after(crowd, master => {
    for (number, text) in refused {
      expect previews(master, [text]).map(it => it.starts_with("{number}: ")) == [true]
      expect confirms(master, [text]) fails e and e.message.contains("Line {number}:")
    }

    if taken.is_empty() { return }
    expect previews(master, taken) == first_dates
    expect confirms(master, taken) == taken.size
  })

  expect at_once == singly
}

test "the preview agrees with rewriting the book after each line, even before a new year is opened" (
  crowd: Crowd,
  wishes: Wishes,
  today: Today,
  is_crowded_later: Bool,
) {
  var db = narrow_book()
  for _ in 0..crowd { _ = promise(edit db, "2027-03-01", 3, 2, days: 40) }
  if is_crowded_later {
    for day in ["2030-06-01", "2030-09-01", "2030-12-01"] { db.feasts.put(date(day), "A feast") }
  }

  lines = List.filled_by(wishes.size, i => as_line(i + 1, wishes[i]))
  expect place(db, lines, date(today.text)) == one_by_one(db, lines, date(today.text))
}

table Today | text: Str {
  same_day  | "2027-03-01"
  year_end  | "2027-12-31"
  new_year  | "2028-01-01"
}

fn one_by_one(take db: State, lines: [Line], today: Date) -> Preview {
  var placed = List<Placed>()
  for Line { number, who, wording, anniversary, days } in lines {
    first_year = anniversary.next_after(today).year
    added = append(edit db, Promise { request_id: "", anniversary, days, first_year })
    _ = book.rewrite_if_room(edit db, today) catch refusal {
      return :too_full(Fault { line: number, reason: refusal.message })
    }

    first = years.of_promise(db, added, today)[0].dates
    placed.push(Placed { line: number, asked_by: who.name, name: wording.name, first })
  }

  :fits(placed)
}
