// Which day it is at the monastery, and the turning of the year.
import calls
import tzdata
import server/backend { Staff, Tx }
import ./book
import ./emails
import ./state { HouseClock, State }

pub data Zones { chosen: Text, known: List<Text> }

export query zones(_: Staff, db: State) -> Zones {
  Zones { chosen: db.clock.zone, known: tzdata.names() }
}

export mutation set_zone(_: Staff, edit db: State, edit tx: Tx, zone: Text) {
  if tzdata.load(zone) is none {
    fail calls.invalid("Choose a zone from the list.", field: "zone")
  }

  db.clock = HouseClock { zone, not_before: db.today(tx.now) }
}

// Runs once a day. The book is written years ahead, so it doesn't matter if this is late.
pub fn open_new_year(edit db: State, edit tx: Tx) {
  claim db.written_through >= (old db).today(old tx.now).year + 2

  today = db.today(tx.now)
  if db.written_through >= book.last_open_year(today) { return }
  changes = book.rewrite(edit db, today)
  _ = emails.write_about_moves(db, edit tx, changes)
}
