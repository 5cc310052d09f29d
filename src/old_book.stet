// Brings in the promises of the paper book, as lines that are pasted from a spreadsheet.
import calls
import fields
import time { Date }
import server/backend { Now, Staff, Tx, User }
import server/private_rows { Private }
import ../share/dates { Span }
import ./book
import ./correspondents
import ./emails
import ./names { Identity }
import ./new_promise
import ./pasted_lines { Fault, Line, Paste }
import ./repeats
import ./requests
import ./room { Room }
import ./state { Petition, State, the_house }

// A line, and where its first remembrance would go.
pub data Placed { line: Int, asked_by: Text, name: Text, first: Span }

pub Placed is fields.Fields

pub type Preview = faulty(List<Fault>) | too_full(Fault) | fits(List<Placed>)

// How many promises a paste would come after.
export query size_of_book(_: Staff, db: State) -> Int { db.promises.size() }

export query preview(staff: Staff, db: State, now: Now, text: Text) -> Preview {
  try_out(db, User.of_staff(staff), pasted_lines.read(text), db.today(now))
}

// Saves every line or none, and returns how many there are.
export mutation confirm(staff: Staff, edit db: State, edit tx: Tx, text: Text) -> Int {
  claim if succeeds {
    whole = pasted_lines.read(text)
    whole.faults.is_empty() and are_added(old db, db, whole.lines, (old db).today(old tx.now))
  }

  (paste, today) = (pasted_lines.read(text), db.today(tx.now))
  match try_out(db, User.of_staff(staff), paste, today) {
    :faulty(faults) => fail refusal(faults[0])
    :too_full(fault) => fail refusal(fault)
    :fits(_) => {}
  }

  // No promise can take an earlier one's room, so rewriting once is as good as after each line.
  add_lines(edit db, edit tx, paste.lines, today)
  changes = book.rewrite_if_room(edit db, today)
  _ = emails.write_about_moves(db, edit tx, changes)
  paste.lines.size
}

fn add_lines(edit db: State, edit tx: Tx, lines: [Line], today: Date) {
  claim are_added(old db, db, lines, today)
  claim only_adds(old db, db)

  for at, line in lines {
    invariant are_added(old db, db, lines[..at], today)
    invariant only_adds(old db, db)

    id = correspondents.find_or_add(edit db, edit tx, line.who)
    _ = correspondents.add_promise(
      edit db,
      edit tx,
      id,
      line.wording,
      line.anniversary,
      line.days,
      today,
    )
  }
}

// Each line has a promise, in its order, after every earlier promise.
spec fn are_added(before: State, after: State, lines: [Line], today: Date) -> Bool {
  after.promises.size() == before.promises.size() + lines.size and every number: Int {
    at = number - before.promises.size() - 1
    if 0 <= at < lines.size {
      before.promises.row(number) is none and is_promised(after, number, lines[at], today)
    } else {
      after.promises.row(number) == before.promises.row(number)
    }
  }
}

spec fn is_promised(db: State, number: Int, line: Line, today: Date) -> Bool {
  db.promises.row(number) is some(promise)
    and promise.anniversary == line.anniversary
    and promise.days == line.days
    and promise.first_year
      == today.year + (if line.anniversary.in_year(today.year) <= today { 1 } else { 0 })
    and promise.last_year is none
    and db.petitions.row(promise.request_id)
      == Private(the_house, Petition { wording: line.wording })
}

// No earlier request is touched, and each new one is a correspondent's, with its own promise.
spec fn only_adds(before: State, after: State) -> Bool {
  identical(after, State {
    ..before,
    requests: after.requests,
    petitions: after.petitions,
    correspondents: after.correspondents,
    promises: after.promises,
  })
    and every id: Text {
      after.requests.row(id) == before.requests.row(id)
        or (before.requests.row(id) is none
          and after.requests.row(id) is some(request)
          and request.asker is :correspondent(_)
          and request.answer is :accepted(number)
          and after.promises.row(number)?.request_id == id)
    }
}

fn refusal(fault: Fault) -> calls.CallError {
  calls.invalid("Nothing was saved. Line {fault.line}: {fault.reason}")
}

fn try_out(db: State, user: User, paste: Paste, today: Date) -> Preview {
  faults = paste.faults + repeated_lines(db, user, paste.lines)
  if faults.is_empty() {
    place(db, paste.lines, today)
  } else {
    :faulty(faults.sorted_by(it => it.line))
  }
}

fn repeated_lines(db: State, user: User, lines: [Line]) -> List<Fault> {
  var in_book = Map<Identity, Set<repeats.Key>>(), earlier = Map<(Identity, repeats.Key), Int>()
  var faults = List<Fault>()
  for line in lines {
    (who, key) = (names.identity(line.who), repeats.key(line.wording, line.anniversary))
    if not in_book.has(who) and correspondents.find(db, line.who) is some(id) {
      in_book[who] = repeats.taken(requests.all_of(db, user, :correspondent(id)))
    }

    if in_book.get(who) is some(kept) and kept.has(key) {
      faults.push(Fault { line: line.number, reason: repeats.correspondent_refusal })
    } else if earlier.get((who, key)) is some(first) {
      faults.push(Fault { line: line.number, reason: "This repeats line {first}." })
    } else {
      earlier[(who, key)] = line.number
    }
  }

  faults
}

// This stops at the first line that has no room. Rewriting the book with all of them could take
// minutes, if they'd fill it for centuries.
fn place(db: State, lines: [Line], today: Date) -> Preview {
  require not lines.is_empty()

  // If the daily job hasn't opened the new year yet, the first line would.
  var draft = copy db

  // allow(lost-edit): a preview saves nothing.
  _ = book.rewrite_if_room(edit draft, today) catch refused {
    return :too_full(Fault { line: lines[0].number, reason: refused.message })
  }

  var room = Room(draft, today), placed = List<Placed>()
  for Line { number, who, wording, anniversary, days } in lines {
    promise = new_promise.draft(anniversary, days, today)
    first = room.reserve(draft, promise, today) catch refused {
      return :too_full(Fault { line: number, reason: refused.message })
    }

    placed.push(Placed {
      line: number,
      asked_by: who.name,
      name: wording.name,
      first: Span { first: first.first_day, last: first.last_day() },
    })
  }

  :fits(placed)
}
