// Brings in the promises of the paper book, as lines that are pasted from a spreadsheet.
import calls
import fields
import time { Date }
import server/backend { Now, Staff, Tx, User }
import ../share/dates { Span }
import ./book
import ./correspondents { RepeatKey }
import ./letters
import ./names { Identity }
import ./pasted_lines { Fault, Line, Paste }
import ./state { Promise, State }

// A line, and where its first remembrance would go.
pub data Placed { line: Int, asked_by: Text, name: Text, first: Span }

pub Placed is fields.Fields

pub type Preview = faulty(List<Fault>) | too_full(Fault) | fits(List<Placed>)

// How many promises a paste would come after.
export query size_of_book(_: Staff, db: State) -> Int { db.promises.size() }

export query preview(staff: Staff, db: State, now: Now, text: Text) -> Preview {
  try_out(db, User.of_staff(staff), pasted_lines.read(text), db.today(now))
}

// Saves every line or none, and returns how many there are.
export mutation confirm(staff: Staff, edit db: State, edit tx: Tx, text: Text) -> Int {
  (paste, today) = (pasted_lines.read(text), db.today(tx.now))
  match try_out(db, User.of_staff(staff), paste, today) {
    :faulty(faults) => fail refusal(faults[0])
    :too_full(fault) => fail refusal(fault)
    :fits(_) => {}
  }

  // No promise can take an earlier one's room, so rewriting once is as good as after each line.
  for line in paste.lines {
    id = correspondents.find_or_add(edit db, edit tx, line.who)
    _ = correspondents.add_promise(
      edit db,
      edit tx,
      id,
      line.wording,
      line.anniversary,
      line.days,
      today,
    )
  }

  changes = book.rewrite_if_room(edit db, today)
  _ = letters.write_about_moves(db, edit tx, changes)
  paste.lines.size
}

fn refusal(fault: Fault) -> calls.CallError {
  calls.invalid("Nothing was saved. Line {fault.line}: {fault.reason}")
}

fn try_out(db: State, user: User, paste: Paste, today: Date) -> Preview {
  faults = paste.faults + repeats(db, user, paste.lines)
  if faults.is_empty() {
    place(db, paste.lines, today)
  } else {
    :faulty(faults.sorted_by(it => it.line))
  }
}

fn repeats(db: State, user: User, lines: [Line]) -> List<Fault> {
  var in_book = Map<Identity, Set<RepeatKey>>(), earlier = Map<(Identity, RepeatKey), Int>()
  var faults = List<Fault>()
  for line in lines {
    (who, key) =
      (names.identity(line.who), correspondents.repeat_key(line.wording, line.anniversary))
    if not in_book.has(who) and correspondents.find(db, line.who) is some(id) {
      in_book[who] = correspondents.kept_names(db, user, id)
    }

    if in_book.get(who) is some(kept) and kept.has(key) {
      faults.push(Fault { line: line.number, reason: correspondents.repeats_the_book })
    } else if earlier.get((who, key)) is some(first) {
      faults.push(Fault { line: line.number, reason: "This repeats line {first}." })
    } else {
      earlier[(who, key)] = line.number
    }
  }

  faults
}

// This stops at the first line that has no room. Rewriting the book with all of them could take
// minutes, if they'd fill it for centuries.
fn place(db: State, lines: [Line], today: Date) -> Preview {
  require not lines.is_empty()

  // If the daily job hasn't opened the new year yet, the first line would.
  var draft = copy db

  // allow(lost-edit): a preview saves nothing.
  _ = book.rewrite_if_room(edit draft, today) catch refused {
    return :too_full(Fault { line: lines[0].number, reason: refused.message })
  }

  var room = book.Room(draft, today), placed = List<Placed>()
  for Line { number, who, wording, anniversary, days } in lines {
    promise = Promise {
      request_id: "",
      anniversary,
      days,
      first_year: anniversary.next_after(today).year,
    }

    first = room.reserve(draft, promise, today) catch refused {
      return :too_full(Fault { line: number, reason: refused.message })
    }

    placed.push(Placed {
      line: number,
      asked_by: who.name,
      name: wording.name,
      first: Span { first: first.first_day, last: first.last_day() },
    })
  }

  :fits(placed)
}
