// The people who ask by letter or at the door, and the requests that are written in for them.
import calls { Edit }
import fields
import time { Date }
import server/backend { Now, Staff, Tx, User }
import server/private_rows { Private }
import ../share/anniversary { Anniversary, Days }
import ../share/correspondent { Correspondent }
import ../share/wording { Wording }
import ./access
import ./book
import ./emails
import ./names
import ./new_promise
import ./repeats
import ./requests { Followed }
import ./state { AddressCard, Asker, Petition, Request, State, the_house }
import ./years { Year }

// One who's picked from the list goes by their id, since their address may have been corrected
// meanwhile. One who's typed may turn out to be known too.
pub type Sender = picked(Text) | typed(Correspondent)

// Returns where the first remembrance was placed.
export mutation write_in(
  staff: Staff,
  edit db: State,
  edit tx: Tx,
  sender: Sender,
  wording: Wording,
  anniversary: Anniversary,
  days: Days,
) -> Year {
  (user, today) = (User.of_staff(staff), db.today(tx.now))
  id = match sender {
    :picked(id) => {
      _ = access.correspondent(db, user, id)
      copy id
    }
    :typed(who) => {
      check_name(who, field: "sender.typed.name")
      find_or_add(edit db, edit tx, who)
    }
  }

  requests.check_can_be_read(wording)
  asker = Asker.correspondent(id)
  repeats.check_new(asker, requests.all_of(db, user, asker), wording, anniversary)
  number = add_promise(edit db, edit tx, id, wording, anniversary, days, today)
  changes = book.rewrite_if_room(edit db, today)
  _ = emails.write_about_moves(db, edit tx, changes)
  years.of_promise(db, number, today).first() else panic("a new promise has an open year")
}

fn check_name(who: Correspondent, field: Str) {
  if not names.has_letter_or_digit(who.name) {
    fail calls.invalid("Enter who asked, with at least one letter or digit.", field: field)
  }
}

pub fn find(db: State, who: Correspondent) -> Text? {
  db.correspondents.find(it => it.identity, names.identity(who))?.0
}

pub fn find_or_add(edit db: State, edit tx: Tx, who: Correspondent) -> Text {
  if find(db, who) is some(known) { return known }
  id = tx.new_id()
  db.correspondents.insert(id, Private(the_house, AddressCard { who }))
  id
}

// Saves a request that's accepted already, and returns its promise's number. The caller has to
// rewrite the book.
pub fn add_promise(
  edit db: State,
  edit tx: Tx,
  correspondent_id: Str,
  wording: Wording,
  anniversary: Anniversary,
  days: Days,
  today: Date,
) -> Int {
  id = tx.new_id()
  number = new_promise.add(edit db, id, anniversary, days, today)
  db.requests.insert(id, Request {
    asker: :correspondent(correspondent_id),
    asked_on: today,
    anniversary,
    days,
    answer: :accepted(number),
  })

  db.petitions.insert(id, Private(the_house, Petition { wording }))
  number
}

// A correspondent's promises, as their numbers and their requests' ids, in the book's order.
pub fn promises_of(db: State, id: Str) -> List<(Int, Text)> {
  claim every number: Int {
    every request_id: Text {
      result.has((number, request_id))
        == (db.requests.row(request_id) is some(request)
          and request.asker == :correspondent(id)
          and request.answer == :accepted(number))
    }
  }

  rows = db.requests.all_with_key(it => it.correspondent, id).to_list()
  found = rows.filter_map(((request_id, request)) => {
    if request.answer is :accepted(number) { (number, request_id) } else { none }
  })

  found.sorted_by(it => it.0)
}

pub data Listed { key id: Text, name: Text, address: Text, promises: Int }

pub Listed is fields.Fields

// `promises` counts those that are released too.
export query list(staff: Staff, db: State) -> List<Listed> {
  db.correspondents.all().keys().map(id => {
    Correspondent { name, address } = access.correspondent(db, User.of_staff(staff), id)
    Listed { id, name, address, promises: db.requests.count_by(it => it.correspondent, id) }
  })
}

pub data Dossier { who: Correspondent, promises: List<Followed> }

export query one(staff: Staff, db: State, now: Now, id: Text) -> Dossier {
  (user, today) = (User.of_staff(staff), db.today(now))
  Dossier {
    who: access.correspondent(db, user, id),
    promises: promises_of(db, id)
      .map(((_, request_id)) => requests.followed(db, user, request_id, today)),
  }
}

export mutation correct(
  staff: Staff,
  edit db: State,
  id: Text,
  change: Edit<Correspondent>,
) -> Correspondent {
  who = change.over(access.correspondent(db, User.of_staff(staff), id))
  check_name(who, field: "name")
  if find(db, who) is some(other) and other != id {
    fail calls.invalid("Another correspondent has that name and address.")
  }

  db.correspondents.put(id, Private(the_house, AddressCard { who }))
  who
}
