import test_tabs { css }
import server/scenarios { anonymous, kill, start, wait }
import ./answers
import ./helpers {
  accepts, asks, date, dates_of, fill_in, guest_master, invited, joined, promised, renames, seen,
  signed_in,
}
import ./main { play }
import ./reading
import ./roles { Role }

test "a guest asks for a novena, and sees only their own names" with scenarios, test_tabs {
  play(() => {
    _ = asks(joined("bo"), "Walter", 5, 4)
    tab = joined("ann").open_tab("/")
    expect tab.is_visible("You haven't asked for anyone yet.")
    tab.click("Ask for a remembrance")
    fill_in(tab, "Edith", "2", "November", "9")
    tab.type("Intention", "For the sick")
    tab.click("Send the request")
    expect tab.texts(css(".cards h2")) == ["Edith"]
    expect tab.texts(css(".cards hgroup p"))
      == ["For the sick", "Each year for 9 days from 2 November"]
  })
}

test "a guest's names come soonest first, then those that are waiting, and then the rest"
    with scenarios, test_tabs {
  play(() => {
    (master, ann) = (guest_master(), joined("ann"))
    master.send(Server.answers.decline(seen(master, asks(ann, "Rex", 4, 1)), ""))
    _ = asks(ann, "Tom", 3, 10)
    _ = promised(master, ann, "Edith", 2, 1)
    _ = promised(master, ann, "Walter", 5, 4)
    _ = promised(master, ann, "Joan", 5, 5)
    expect ann.open_tab("/names").texts(css(".cards h2"))
      == ["Walter", "Joan", "Edith", "Tom", "Rex"]
  })
}

test "a date that doesn't exist is explained, and what was typed stays" with scenarios, test_tabs {
  play(() => {
    tab = joined("ann").open_tab("/ask")
    fill_in(tab, "Edith", "31", "April", "1")
    tab.click("Send the request")
    expect tab.has_text(css("form"), "That month doesn't have so many days.")
    expect tab.value("Name to be read") == "Edith"
  })
}

test "a request is saved once, even if it's sent again after a crash" with scenarios {
  play(() => {
    ann = joined("ann")
    same_call = ann.with_header("idempotency-key", "k1")
    _ = asks(same_call, "Edith", 5, 4)
    kill()
    start([])
    _ = asks(same_call, "Edith", 5, 4)
    expect ann.send(Server.requests.mine()).size == 1
    expect anonymous().send(Server.requests.mine()) fails e and e.kind is :signed_out
  })
}

test "one person can't ask twice for the same name and date, or have too many waiting"
    with scenarios {
  play(() => {
    (ann, bo) = (joined("ann"), joined("bo"))
    first = asks(ann, "Edith", 5, 4)
    expect asks(ann, "EDITH", 5, 4) fails e and e.message.contains("already asked")
    _ = asks(bo, "Edith", 5, 4)

    for day in 1..=29 { _ = asks(ann, "Edith", 6, day) }
    expect asks(ann, "Walter", 5, 4) fails e and e.message.contains("30 requests waiting")
    _ = accepts(guest_master(), first)
    _ = asks(ann, "Walter", 5, 4)
  })
}

test "a guest corrects a waiting request, and then takes it back" with scenarios, test_tabs {
  play(() => {
    ann = joined("ann")
    _ = asks(ann, "Edit", 5, 4)
    tab = ann.open_tab("/names")
    tab.click("Edit")
    tab.click("Correct the words")
    tab.type("Name to be read", "Edith")
    tab.click("Save")
    expect tab.texts(css("h1")) == ["Edith"]
    tab.click("Take back")
    tab.click("Take it back")
    expect tab.is_visible("You haven't asked for anyone yet.")
    expect guest_master().send(Server.answers.waiting()).is_empty()
  })
}

test "once a request is accepted, only a guest master corrects it, and nobody erases it"
    with scenarios, test_tabs {
  play(() => {
    (master, ann) = (guest_master(), joined("ann"))
    id = asks(ann, "Edit", 5, 4)
    as_it_was = seen(ann, id)
    _ = accepts(master, id)
    tab = ann.open_tab("/names/{id}")
    expect not tab.is_visible("Correct the words") and not tab.is_visible("Take back")

    wording = as_it_was.value.wording
    correcting = Server.requests.correct(id, Edit.of(wording, Wording { ..wording, name: "Edith" }))
    expect ann.send(correcting) fails e and e.message.contains("ask the guest master")
    _ = master.send(correcting)
    expect seen(ann, id).value.wording.name == "Edith"

    expect ann.send(Server.requests.take_back(as_it_was)) fails e and e.code == "changed_elsewhere"
    expect ann.send(Server.requests.take_back(seen(ann, id))) fails e and e.kind is :forbidden
  })
}

test "a request that's corrected or taken back can't be accepted from an old screen"
    with scenarios {
  play(() => {
    (master, ann) = (guest_master(), joined("ann"))
    id = asks(ann, "Edith", 5, 4)
    accepting = Server.answers.accept(Seen.of(master.send(Server.answers.waiting())[0].proposal))
    wording = seen(ann, id).value.wording
    _ = ann.send(Server.requests.correct(id, Edit.of(wording, Wording { ..wording, name: "Rex" })))
    expect master.send(accepting) fails e and e.code == "changed_elsewhere"

    expect master.send(Server.requests.take_back(seen(master, id))) fails e and e.kind is :forbidden
    ann.send(Server.requests.take_back(seen(ann, id)))
    expect master.send(accepting) fails e and e.message.contains("taken back")
  })
}

test "a promise that's released during its days is finished, and then ends"
    with scenarios, test_tabs {
  play(() => {
    (master, ann) = (guest_master(), joined("ann"))
    id = promised(master, ann, "Edith", 3, 2, days: 3)
    wait(48h)
    tab = ann.open_tab("/names/{id}")
    tab.click("Release the promise")
    tab.click("Release it")
    expect tab.is_visible("Released") and tab.is_visible("Being read")
    expect tab.texts(css(".dates")) == ["2–4 March 2027"]
    expect ann.send(Server.requests.release(seen(ann, id))) fails e
      and e.message.contains("no promise")

    wait(48h)
    tab.reload()
    expect tab.is_visible("Read")
  })
}

test "a release ends this year's remembrance too, though an earlier year's has been read"
    with scenarios {
  set_time_limit(2m)
  play(() => {
    id = promised(guest_master(), joined("ann"), "Edith", 5, 4)
    wait(366 * 24h)
    master = guest_master()
    master.send(Server.requests.release(seen(master, id)))
    expect dates_of(signed_in("ann"), id) == ["4 May 2027"]
    list = master.send(Server.reading.list(date("2028-05-04")))
    expect list.today == date("2028-03-01") and list.lines.is_empty()
  })
}

test "another guest or a monk can't open, correct, take back or release a request" with scenarios {
  play(() => {
    (ann, (bo, _)) = (joined("ann"), invited("bo", each(Role.guest, Role.monk)))
    id = promised(guest_master(), ann, "Edith", 5, 4)
    anns = seen(ann, id)
    change = Edit.of(anns.value.wording, Wording { name: "Rex", intention: :living })
    expect bo.send(Server.requests.one(id)) fails e and e.kind is :not_found
    expect bo.send(Server.requests.correct(id, change)) fails e and e.kind is :not_found
    expect bo.send(Server.requests.take_back(anns)) fails e and e.kind is :not_found
    expect bo.send(Server.requests.release(anns)) fails e and e.kind is :not_found
  })
}

test "a remembrance is being read through its last day, and then leaves the guest's card"
    with scenarios, test_tabs {
  play(() => {
    ann = joined("ann")
    _ = promised(guest_master(), ann, "Edith", 3, 2, days: 2)
    wait(48h)
    tab = ann.open_tab("/names")
    expect tab.is_visible("Being read") and tab.texts(css(".dates"))[0] == "2–3 March 2027"
    tab.close()
    wait(24h)
    expect ann.open_tab("/names").texts(css(".dates")) == ["2–3 March 2028", "2–3 March 2029"]
  })
}

test "a name that's promised can't be asked for again until it's released" with scenarios {
  play(() => {
    ann = joined("ann")
    id = promised(guest_master(), ann, "Edith", 5, 4)
    expect asks(ann, "Edith", 5, 4) fails e and e.message.contains("already asked")
    ann.send(Server.requests.release(seen(ann, id)))
    _ = asks(ann, "Edith", 5, 4)
  })
}

test "a guest can't ask for a name twice by correcting another request" with scenarios, test_tabs {
  play(() => {
    ann = joined("ann")
    _ = asks(ann, "Edith", 5, 4)
    tab = ann.open_tab("/names/{asks(ann, "Walter", 5, 4)}")
    tab.click("Correct the words")
    tab.type("Name to be read", "edith")
    tab.click("Save")
    expect tab.has_text(css("form"), "You've already asked for that name on that date.")
    tab.type("Name to be read", "WALTER")
    tab.click("Save")
    expect tab.texts(css("h1")) == ["WALTER"]
  })
}

test "other spaces or unseen characters don't make a new name, but other letters do"
    with scenarios {
  play(() => {
    ann = joined("ann")
    (_, other) = (asks(ann, "Edith Marsh", 5, 3), asks(ann, "Walter", 5, 3))
    repeats: [Str] = [
      "Edith  Marsh",
      "Edith\u{a0}Marsh",
      "Edith\nMarsh",
      "Edith Marsh\u{200b}",
      "Ed\u{ad}ith Marsh",
    ]

    for name in repeats {
      expect asks(ann, name, 5, 3) fails e and e.message.contains("already asked")
      expect renames(ann, other, name) fails e and e.message.contains("already asked")
    }

    _ = asks(ann, "EdithMarsh", 5, 3)
    _ = asks(ann, "Édith Marsh", 5, 3)
  })
}

test "a name with no letter or digit is refused, whoever puts it in" with scenarios {
  play(() => {
    (master, ann, name) = (guest_master(), joined("ann"), each("\u{3164}", "\u{2800}", "..."))
    id = asks(ann, "Edith", 5, 3)
    expect asks(ann, name, 5, 3) fails e and e.field == "name"
    expect renames(ann, id, name) fails e and e.field == "name"
    _ = accepts(master, id)
    expect renames(master, id, name) fails e and e.field == "name"
  })
}

test "both forms show the refusal of a blank name at the name's field" with scenarios, test_tabs {
  play(() => {
    (master, ann, is_correction) = (guest_master(), joined("ann"), each(false, true))
    id = promised(master, ann, "Edith", 5, 3)
    tab = if is_correction { master.open_tab("/names/{id}") } else { ann.open_tab("/ask") }
    if is_correction { tab.click("Correct the words") } else { fill_in(tab, "", "3", "May", "1") }
    tab.type("Name to be read", "\u{3164}")
    tab.click(if is_correction { "Save" } else { "Send the request" })
    expect tab.attribute("Name to be read", "aria-invalid") == "true"
    expect tab.has_text(css("form"), "Enter a name with at least one letter or digit.")
  })
}

test "a name in any script is taken, and is read as it was typed" with scenarios {
  play(() => {
    (master, ann) = (guest_master(), joined("ann"))
    names: List<Text> = ["李明", "علی\u{200c}رضا", "٤٠", " Edith  Marsh"]
    for name in names { _ = promised(master, ann, name, 5, 3) }
    lines = master.send(Server.reading.list(date("2027-05-03"))).lines
    expect lines.map(line => line.spoken.name) == names
  })
}

// What a reader sees, and two ways to type it. The other é has an unseen character inside it.
table Glyph     | usual: Str | other: Str        | is_letter_or_digit: Bool {
  e             | "e"        | "E"               | true
  e_acute       | "\u{e9}"   | "E\u{34f}\u{301}" | true
  han           | "李"       | "李"              | true
  arabic_four   | "٤"        | "٤"               | true
  dot           | "."        | "."               | false
  empty_braille | "\u{2800}" | "\u{2800}"        | false
}

// The ends of each range of Unicode's White_Space, and of its Default_Ignorable_Code_Point.
const white_space =
  "\t\n\r \u{85}\u{a0}\u{1680}\u{2000}\u{200a}\u{2028}\u{2029}\u{202f}\u{205f}\u{3000}"

const ignorable = "\u{ad}\u{34f}\u{61c}\u{115f}\u{1160}\u{17b4}\u{17b5}\u{180b}\u{180f}\u{200b}"
  + "\u{200f}\u{202a}\u{202e}\u{2060}\u{206f}\u{3164}\u{fe00}\u{fe0f}\u{feff}\u{ffa0}\u{fff0}"
  + "\u{fff8}\u{1bca0}\u{1bca3}\u{1d173}\u{1d17a}\u{e0000}\u{e0fff}"

type Keystroke = glyph(Glyph, is_usual: Bool) | space(u8) | unseen(u8)
type Typing = List<Keystroke> where it.size <= 12
type Attempts = List<Typing> where it.size <= 6

fn as_typed(typing: [Keystroke]) -> Text {
  var text = ""
  for stroke in typing {
    match stroke {
      :glyph(glyph, is_usual) => text.add(if is_usual { glyph.usual } else { glyph.other })
      :space(which) => text.push_char(one_of(white_space, which))
      :unseen(which) => text.push_char(one_of(ignorable, which))
    }
  }

  text
}

fn one_of(choices: Str, which: Int) -> Char { choices.chars.list()[which % choices.char_count()] }

fn as_seen(typing: [Keystroke]) -> Text {
  var text = ""
  for stroke in typing {
    if stroke is :glyph(glyph, _) { text.add(glyph.usual) }
    if stroke is :space(_) and not text.ends_with(" ") { text.add(" ") }
  }

  text.trim()
}

test "however a name is typed, it's taken exactly when it can be read and looks new" (
  attempts: Attempts,
  is_correction: Bool,
) with scenarios {
  play(() => {
    ann = joined("ann")
    var taken = Set<Text>()
    for number, typing in attempts {
      can_be_read = typing.any(it => it is :glyph(glyph, _) and glyph.is_letter_or_digit)
      for spelling, name in [as_typed(typing), as_seen(typing)] {
        if name.is_blank() { continue }  // A Name can't hold it, so it can't be sent.
        refusal = refusal_of(() => {
          id = asks(ann, if is_correction { "Soul {number} {spelling}" } else { name }, 5, 3)
          if is_correction { renames(ann, id, name) }
        })

        if not can_be_read {
          expect refusal.contains("letter or digit")
        } else if taken.add(as_seen(typing)) {
          expect refusal == ""
        } else {
          expect refusal.contains("already asked")
        }
      }
    }
  })
}

fn refusal_of(call: fn() fails calls.CallError) -> Text {
  call() catch refusal { return refusal.message }
  ""
}
