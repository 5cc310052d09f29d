// What the server saves. Rows are held in memory, and each change is synced to a log on disk before
// the reply is sent.
import time { Date }
import tzdata
import server/members
import server/private_rows { Private }
import server/saved_state
import server/store
import ../share/anniversary { Anniversary, Days }
import ../share/correspondent { Correspondent }
import ../share/dates { Span }
import ../share/wording { Name, Note, Wording }
import ./book
import ./book_rules
import ./names
import ./people_rules
import ./request_rules
import ./roles { Role }

// An accepted request has the number of its promise.
pub type Answer = waiting | accepted(Int) | declined

// Each has an id, which for a guest is their account's.
pub type Asker = guest(Text) | correspondent(Text)

// Owns the private rows that belong to no account. An account's id never has a space in it.
pub const the_house = "the house"

// Whose the words of their requests are.
pub fn Asker.owner(self) -> Text {
  match self {
    :guest(user_id) => user_id
    :correspondent(_) => the_house
  }
}

pub data Request {
  asker: Asker,
  asked_on: Date,
  anniversary: Anniversary,
  days: Days,
  answer: Answer = :waiting,
}

pub Request is store.Row {
  version = 2

  fn upgrade(take old: RequestV1) -> Request {
    Request {
      asker: :guest(old.guest_id),
      asked_on: old.asked_on,
      anniversary: old.anniversary,
      days: old.days,
      answer: old.answer,
    }
  }
}

// A request as it was saved before there were correspondents.
data RequestV1 {
  guest_id: Text,
  asked_on: Date,
  anniversary: Anniversary,
  days: Days,
  answer: Answer = :waiting,
}

pub RequestV1 is store.Row

pub data RequestIndexes {
  guest: store.Index<Text>,
  correspondent: store.Index<Text>,
  waiting: store.Index<Date>,
}

pub RequestIndexes is store.Indexes<Text, Request> {
  fn add_keys(edit self, _id: Text, request: Request) {
    match request.asker {
      :guest(user_id) => @guest.add(user_id)
      :correspondent(id) => @correspondent.add(id)
    }

    if request.answer is :waiting { @waiting.add(request.asked_on) }
  }
}

// A correspondent as they're saved. A field that's added here isn't sent to the page.
pub data AddressCard { who: Correspondent }

pub data CorrespondentIndexes { identity: store.Index<names.Identity> }

pub CorrespondentIndexes is store.Indexes<Text, Private<AddressCard>> {
  fn add_keys(edit self, _id: Text, stored: Private<AddressCard>) {
    identity = names.identity(stored.read_for_index(@identity).who)
    @identity.add_unique(identity)
  }
}

// All that's written about the person who is remembered. It's kept apart from the Request, so that
// the code which works out dates never handles a name. `reply` is why the request was declined.
pub data Petition { wording: Wording, reply: Note = "" }

// A guest master's change to a promise's date. The years before `from_year` had begun by then.
pub data Correction { made_on: Date, was: Anniversary, from_year: Int }

// An accepted request. `last_year` is set when the promise is released. `accepted_on` wasn't saved
// before dates could be corrected.
pub data Promise {
  request_id: Text,
  anniversary: Anniversary,
  days: Days,
  first_year: Int,
  last_year: Int? = none,
  accepted_on: Date? = none,
  corrections: List<Correction> = [],  // oldest first
}

// A year that had begun when the date was corrected keeps the date that it had.
pub fn Promise.anniversary_for(self, year: Int) -> Anniversary {
  applied = (@corrections.find_last_where(it => it.from_year <= year) else -1) + 1
  @corrections.get(applied)?.was else @anniversary
}

pub fn Promise.redate(edit self, anniversary: Anniversary, from_year: Int, today: Date) {
  claim every year: Int {
    @anniversary_for(year)
      == if year < from_year { (old self).anniversary_for(year) } else { anniversary }
  }

  @corrections.push(Correction { made_on: today, was: @anniversary, from_year })
  @anniversary = anniversary
}

pub fn Promise.due_in(self, year: Int) -> Date { @anniversary_for(year).in_year(year) }

// The days on which one promise is kept for one year. They may fall in the next year.
pub data Remembrance { first_day: Date, days: Days }

pub fn Remembrance.last_day(self) -> Date { dates.later(@first_day, @days - 1) }
pub fn Remembrance.each_day(self) -> List<Date> { @first_day.through(@last_day()) }

pub spec fn Remembrance.falls_on(self, day: Date) -> Bool {
  0 <= day.day_number() - @first_day.day_number() < @days
}

// Today's list may have been read already, so a remembrance that starts today has begun.
pub fn Remembrance.has_begun(self, today: Date) -> Bool { @first_day <= today }

// A promise's number, and the year that it's kept for.
pub type RemembranceKey = (Int, Int)

pub data RemembranceIndexes { day: store.Index<Date> }

pub RemembranceIndexes is store.Indexes<RemembranceKey, Remembrance> {
  fn add_keys(edit self, _key: RemembranceKey, remembrance: Remembrance) {
    claim every day: Date {
      @day.has(day) == ((old @day).has(day) or remembrance.falls_on(day))
    }

    spec var added = 0
    for day in remembrance.each_day() {
      invariant every other: Date {
        @day.has(other) == ((old @day).has(other) or remembrance.each_day()[..added].has(other))
      }

      @day.add(day)
      spec added += 1
    }
  }
}

// What a correspondent's last letter said of one promise. Each letter has all of their promises, so
// a promise that has no such row wasn't in it.
pub data Told { is_released: Bool, dates: List<Span> }

pub type NamesPerDay = Int where 1 <= it <= 1_000, "Choose from 1 to 1,000 names."

pub const usual_limit: NamesPerDay = 12

// `not_before` keeps a change of zone from turning the date back, which would reopen a day's list.
pub data HouseClock { zone: Text = "UTC", not_before: Date = Date { year: 1970, month: 1, day: 1 } }

pub type State {
  pub user_names: store.Table<Text, Name> = store.Table(),  // by user id
  pub requests: store.Table<Text, Request, store.InMemory, RequestIndexes> = store.Table(),
  pub petitions: store.Table<Text, Private<Petition>> = store.Table(),  // by request id
  pub correspondents: store.Table<Text, Private<AddressCard>, store.InMemory, CorrespondentIndexes> =
    store.Table(),

  // The book. Promises are numbered from 1, in the order that they were accepted.
  pub promises: store.Table<Int, Promise> = store.Table(),
  pub remembrances: store.Table<RemembranceKey, Remembrance, store.InMemory, RemembranceIndexes> =
    store.Table(),
  pub feasts: store.Table<Date, Name> = store.Table(),
  pub limits: store.Table<Date, NamesPerDay> = store.Table(),  // by the day that each starts
  pub written_through: Int = 0,                                // the last year that has been placed
  pub clock: HouseClock = HouseClock {},

  pub posted: store.Table<Int, Told> = store.Table(),  // by the promise's number

  // The id of whoever last sent each unused invitation, by the invitee's id. Older invitations have
  // no row.
  pub inviters: store.Table<Text, Text> = store.Table(),
}

pub State is store.Tables

pub fn State.today(self, now: Moment) -> Date {
  zone = tzdata.load(@clock.zone) else panic("only a zone that's known is saved")
  local = zone.to_local(now).date
  if local < @clock.not_before { @clock.not_before } else { local }
}

pub fn State.promise(self, number: Int) -> Promise {
  @promises.get(number) else panic("a promise is never removed")
}

// Where that wasn't saved, this is the day that it was asked for.
pub fn State.accepted_on(self, promise: Promise) -> Date {
  if promise.accepted_on is some(day) { return day }
  @requests.get(promise.request_id)?.asked_on else panic("an accepted request is never erased")
}

pub fn State.limit_on(self, day: Date) -> NamesPerDay {
  @limits.all().through(day).reversed().limit(1).values().first() else usual_limit
}

pub fn State.has_feasts_in(self, year: Int) -> Bool {
  new_year = Anniversary { month: 1, day: 1 }.in_year(year)
  @feasts.all().from(new_year).limit(1).keys().first()?.year == year
}

pub fn State.names_on(self, day: Date) -> Int { @remembrances.count_by(it => it.day, day) }

pub const database = saved_state.Database<State>.new()

// Users sign in with an email address that they've shown is theirs. Their session is in a cookie.
pub const store_options: saved_state.Options = saved_state.Options {
  members: members.Options {
    token_transport: :cookie,
    names: :confirmed_emails,
    top_role: Role.guest_master.rank(),  // so that a guest master can hand over to another
  },
}

pub State is saved_state.Stored {
  keeps_members = true
  keeps_jobs = true
  staff_role = Role.guest_master.rank()

  // This runs after every change, whichever mutation, job or sign-up made it. If a rule is broken,
  // nothing is saved. A rule that's followed by `proved require` is proved as well.
  fn rules(before: State, after: State, edit tx: saved_state.Tx) {
    people_rules.check_change(before, after, edit tx)
    request_rules.check_change(before, after, edit tx)
    book_rules.check_change(before, after, edit tx)

    // This never runs. It proves that a complete book stays complete, and is here because
    // book_rules.stet may use nothing from book.stet. The `if` leaves out the tests that break a
    // rule on purpose. No route skips the proof.
    if not tx.skips_proof {
      proved require if book.is_complete(before) { book.is_complete(after) }
    }
  }

  // These hold of all the rows, so they're also tested when a new release starts.
  fn invariants(before: State, after: State, edit checks: saved_state.Checks) {
    request_rules.check_rows(before, after, edit checks)
    book_rules.check_rows(before, after, edit checks)
  }
}
