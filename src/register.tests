import test_tabs { BrowserTab, css }
import server/scenarios
import ../share/anniversary { Anniversary }
import ../share/dates { Span }
import ./helpers {
  asks, bars, confirms, date, guest_master, joined, mrs_hale, pasted, promised, seen, writes_in,
}
import ./main { play }
import ./requests

test "the book lists each promise with its next dates, to search and sort"
    with scenarios, test_tabs {
  play(() => {
    (master, ann, bo) = (guest_master(), joined("ann"), joined("bo"))
    expect master.open_tab("/book").is_visible("No request has been accepted yet.")
    _ = promised(master, ann, "Edith", 5, 20, days: 3)
    _ = promised(master, bo, "Walter", 2, 1)
    bo.send(Server.requests.release(seen(bo, promised(master, bo, "Agnes", 5, 4))))
    _ = asks(ann, "Not yet accepted", 5, 4)
    _ = bars(master, "2027-05-21")

    office = master.open_tab("/book")
    expect office.is_visible("2 promises are kept each year.")
    expect office.texts(css("tbody td")).chunks(7).map(cells => cells.join("|")) == [
      "Edith|1|ann|20 May|3|22 May 2027|Moved",
      "Walter|2|bo|1 February|1|1 February 2028|On its date",
      "Agnes|3|bo|4 May|1|—|Released",
    ]

    office.click("Date")
    expect office.texts(css(".row-link")) == ["Walter", "Agnes", "Edith"]
    office.type("Search", "walt")
    office.click("Walter")
    expect office.is_visible("bo, on 1 March 2027")
  })
}

test "a novena that has begun is next read today" with scenarios {
  play(() => {
    master = guest_master()
    _ = promised(master, joined("ann"), "Edith", 3, 2, days: 9)
    scenarios.wait(48h)
    expect master.send(Server.register.entries())[0].next.map(dates.long) == "3 March 2027"
  })
}

// Opens a paste's preview, or else saves the paste and opens the book.
fn table_of(lines: [Text], is_preview: Bool) -> BrowserTab {
  master = guest_master()
  if not is_preview {
    _ = confirms(master, lines)
    return master.open_tab("/book")
  }

  office = master.open_tab("/old-book")
  office.type("Lines from a spreadsheet", pasted(lines))
  office.click("Preview")
  office
}

const souls: List<Text> = ["Joan", "Walter", "Ada", "Rex"]

fn found_by(office: BrowserTab, search: Str) -> List<Text> {
  office.type("Search", search)
  office.texts(css("tbody td")).filter(cell => souls.has(cell))
}

test "the book and a paste's preview are searched by the dates that they show"
    with scenarios, test_tabs {
  play(() => {
    lines: List<Text> = [
      "Mrs Hale||Joan|1 June",
      "Mrs Hale||Walter|14 May",
      "Mrs Hale||Ada|29 February",
    ]
    office = table_of(lines, is_preview: each(false, true))
    expect found_by(office, "1 June") == ["Joan"] and found_by(office, "June") == ["Joan"]
    expect found_by(office, "14 May") == ["Walter"]
    expect found_by(office, "29 February") == ["Ada"]
    expect found_by(office, "2000").is_empty()
  })
}

test "a search can have a name and a date, and a name that looks like a date is still found"
    with scenarios, test_tabs {
  play(() => {
    lines: List<Text> = [
      "Mary Hale||Joan|1 June",
      "The 7 July, 1916 Club||Walter|1 June",
      "Mrs Hale||Ada|17 July|7",
    ]
    office = table_of(lines, is_preview: each(false, true))
    expect found_by(office, "hale 1 jun") == ["Joan"]
    expect found_by(office, "Mar") == ["Joan"]
    expect found_by(office, "7 July") == ["Walter"]
    expect found_by(office, "7 June").is_empty() and office.screen().contains("No results")
    office.click("Reset")
    expect office.value("Search") == "" and office.count(css("tbody tr")) == 3
  })
}

test "a date isn't searched while its column is hidden" with scenarios, test_tabs {
  play(() => {
    is_preview = each(false, true)
    columns: List<Text> = if is_preview { ["First read"] } else { ["Next read", "Date"] }
    office = table_of(["Mrs Hale||Joan|1 June"], is_preview)
    office.click("Columns")
    for column in columns {
      expect found_by(office, "1 June") == ["Joan"]
      office.click(css("label", text: column))
      expect found_by(office, "2027").is_empty()
    }

    expect found_by(office, "1 June").is_empty() and found_by(office, "Joan") == ["Joan"]
  })
}

test "a preview finds a run by its first day or its last, and the book only by its first"
    with scenarios, test_tabs {
  play(() => {
    office =
      table_of(["Mrs Hale||Walter|4 May|3", "Mrs Hale||Joan|30 December|9"], is_preview: true)
    for search in ["4 May", "6 May"] { expect found_by(office, search) == ["Walter"] }
    for search in ["7 January 2028", "January 2028"] { expect found_by(office, search) == ["Joan"] }
    for search in ["5 May", "1 January", "7 January 2027"] {
      expect found_by(office, search).is_empty()
    }

    office.click("Confirm 2 promises")
    expect found_by(office, "4 May") == ["Walter"]
    expect found_by(office, "30 December 2027") == ["Joan"]
    for search in ["6 May", "7 January 2028"] { expect found_by(office, search).is_empty() }
  })
}

test "the book is searched by each promise's own date and its next, and stays sorted"
    with scenarios, test_tabs {
  play(() => {
    master = guest_master()
    _ = writes_in(master, mrs_hale, "Walter", 5, 14)
    _ = writes_in(master, mrs_hale, "Joan", 5, 4)
    _ = writes_in(master, mrs_hale, "Ada", 6, 1)
    rex = writes_in(master, mrs_hale, "Rex", 5, 9)
    _ = bars(master, "2027-06-01")
    master.send(Server.requests.release(seen(master, rex)))

    office = master.open_tab("/book")
    office.click("Date")
    expect found_by(office, "May") == ["Joan", "Rex", "Walter"]
    expect found_by(office, "May 2027") == ["Joan", "Walter"]
    for search in ["1 June", "2 June"] { expect found_by(office, search) == ["Ada"] }
    expect found_by(office, "1 June 2027").is_empty()
  })
}

// These days have digits in common with each other, and with the other numbers in a row.
table Day       | number: Int {
  first         | 1
  second        | 2
  fourth        | 4
  fourteenth    | 14
  twenty_eighth | 28
}

table Month | number: Int {
  february  | 2
  may       | 5
  june      | 6
  december  | 12
}

table Length | days: Int {
  one        | 1
  four       | 4
  eleven     | 11
}

data Wish { day: Day, month: Month, length: Length }

// Each way of writing the dates that its row shows. The book has room for it on its own date.
fn shown_dates(wish: Wish, is_preview: Bool) -> List<Text> {
  first =
    Anniversary { month: wish.month.number, day: wish.day.number }.next_after(date("2027-03-01"))
  last = if is_preview { dates.later(first, wish.length.days - 1) } else { first }
  [Span { first, last }.in_words()] + [first, last].flat_map(ways_to_write)
}

fn ways_to_write(day: Date) -> List<Text> {
  month = dates.month_name(day.month)
  [dates.long(day), dates.day_and_month(day), "{month} {day.day}", "{month} {day.year}", month]
}

// Its own dates, another day of its month, and dates that no row shows.
fn searches_near(wish: Wish, day: Day, is_preview: Bool) -> List<Text> {
  near = Date { year: 2027, month: wish.month.number, day: day.number }
  shown_dates(wish, is_preview)
    + ways_to_write(near)
    + ["{near}", "{dates.day_and_month(near)} 2000"]
}

fn check_searches(wishes: [Wish], searches: [Text], is_preview: Bool) {
  play(() => {
    lines = List.filled_by(wishes.size, i => {
      Wish { day, month, length } = wishes[i]
      "Mrs Hale||{souls[i]}|{day.number} {dates.month_name(month.number)}|{length.days}"
    })

    office = table_of(lines, is_preview)
    for search in Set.of(searches) {
      var showing = List<Text>()
      for i, wish in wishes {
        if shown_dates(wish, is_preview).has(search) { showing.push(souls[i]) }
      }

      expect (search, found_by(office, search)) == (search, showing)
    }
  })
}

test "a date finds exactly the rows of the book that show it" (wishes: [Wish; 3], day: Day)
    with scenarios, test_tabs {
  set_time_limit(3m)
  check_searches(wishes, searches_near(wishes[0], day, is_preview: false), is_preview: false)
}

// This needs Chromium, so its lines aren't generated.
test "a date finds exactly the rows of a preview that begin or end on it"
    with scenarios, test_tabs {
  set_time_limit(3m)
  wishes = [
    Wish { day: :fourth, month: :may, length: :eleven },
    Wish { day: :fourteenth, month: :may, length: :one },
    Wish { day: :twenty_eighth, month: each(Month.may, Month.december), length: :eleven },
  ]

  searches =
    wishes.flat_map(wish => Day.all.flat_map(day => searches_near(wish, day, is_preview: true)))
  check_searches(wishes, searches, is_preview: true)
}
