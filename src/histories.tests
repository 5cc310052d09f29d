// Generated histories of the book, for tests of what has to hold whatever is done on the server.
// They keep to the first days of March, so that their promises get in each other's way.
import calls { Seen }
import time { Date }
import server/scenarios { TestClient, kill, start, wait }
import ../share/dates
import ./feasts
import ./helpers {
  bars, guest_master, joined, mr_okoro, mrs_hale, promised, redates, seen, sets_limit, signed_in,
  skip_to, today_at, writes_in,
}
import ./requests

// The guest master can ask for names of his own.
pub type Guest = ann | bo | admin
pub type Few = Int where 1 <= it <= 4
type Day = Int where 1 <= it <= 8

pub data Wish { days_ahead: Few, days: Few }

// The server runs through a wait, and is off for a skip.
pub type Action =
  | promise(Guest, Wish)
  | write_in(is_for_hale: Bool, wish: Wish)
  | release(which: Few, is_by_guest: Bool)
  | correct_date(which: Few, day_of_march: Day)
  | toggle_feast(days_ahead: Few)
  | set_limit(days_ahead: Few, names: Few)
  | wait_ten_minutes
  | wait_days(Few)
  | restart
  | skip_days(Few)
  | skip_a_year

// It starts with guests' promises, so that there are always some to move and to check.
pub data History { first: List<(Guest, Wish)>, actions: List<Action> }
  where 1 <= first.size <= 3 and actions.size <= 17

// `guest` is none if it was written in.
pub data Made { id: Text, guest: Guest?, is_released: Bool = false }

// Makes the first promises, in a book in which one name is read each day. The list that it returns
// is kept in the order of acceptance.
pub fn begin(first: [(Guest, Wish)]) -> List<Made> {
  _ = (joined("ann"), joined("bo"), sets_limit(guest_master(), "2027-03-02", 1))
  var promises = List<Made>()
  for (guest, wish) in first { act(edit promises, :promise(guest, wish)) }
  promises
}

// Everyone signs in afresh, since a history can outlast a session.
pub fn act(edit promises: List<Made>, action: Action) {
  master = guest_master()
  (name, today) = ("Soul {promises.size}", today_at(master))
  match action {
    :promise(guest, Wish { days_ahead, days }) => {
      due = dates.later(today, days_ahead)
      id = promised(master, signed_in(guest.name), name, due.month, due.day, days: days)
      promises.push(Made { id, guest })
    }
    :write_in(is_for_hale, Wish { days_ahead, days }) => {
      (who, due) = (if is_for_hale { mrs_hale } else { mr_okoro }, dates.later(today, days_ahead))
      id = writes_in(master, who, name, due.month, due.day, days: days)
      promises.push(Made { id, guest: none })
    }
    :release(which, is_by_guest) => {
      edit made = promises[which % promises.size]
      if made.is_released { return }
      releaser = if is_by_guest { reader_of(made) } else { master }
      releaser.send(Server.requests.release(seen(releaser, made.id)))
      made.is_released = true
    }
    :correct_date(which, day_of_march) => {
      made = promises[which % promises.size]
      if not made.is_released { redates(master, made.id, 3, day_of_march) }
    }
    :toggle_feast(days_ahead) => toggle_feast(master, dates.later(today, days_ahead))
    :set_limit(days_ahead, names) => {
      since = dates.later(today, days_ahead)
      _ = sets_limit(master, "{since}", names) catch e { expect e.message.contains("be split") }
    }
    :wait_ten_minutes => wait(10m)
    :wait_days(days) => wait(days * 24h)
    :restart => {
      kill()
      start([])
    }
    :skip_days(days) => _ = skip_to("{dates.later(today, days)}")
    :skip_a_year => _ = skip_to("{today.year + 1}-03-04")
  }
}

// Signs in its guest, or the guest master if it was written in.
pub fn reader_of(made: Made) -> TestClient { signed_in((made.guest else :admin).name) }

fn toggle_feast(master: TestClient, day: Date) {
  entered = master.send(Server.feasts.of_year(none)).entered
  if entered.first_where(it => it.date == day) is some(feast) {
    _ = master.send(Server.feasts.remove(Seen.of(feast)))
  } else {
    _ = bars(master, "{day}") catch e { expect e.message.contains("be split") }
  }
}
