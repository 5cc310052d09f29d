// Generated histories of the book, for tests of what has to hold whatever is done on the server.
// They keep to the first days of March 2027, so that their promises get in each other's way.
import calls { Seen }
import time { Date }
import server/scenarios { TestClient, kill, start, wait }
import ./feasts
import ./helpers { bars, from_today, guest_master, joined, promised, redates, seen, sets_limit }
import ./requests

pub type Guest = ann | bo
pub type Few = Int where 1 <= it <= 4
pub type Day = Int where 1 <= it <= 8

pub data Wish { guest: Guest, days_ahead: Few, days: Few }

pub type Action =
  | promise(Wish)
  | release(which: Few, is_by_guest: Bool)
  | correct_date(which: Few, day_of_march: Day)
  | toggle_feast(days_ahead: Few)
  | set_limit(days_ahead: Few, names: Few)
  | wait_ten_minutes
  | wait_days(Few)
  | restart

// It starts with a promise, so that there's always one to check.
pub data History { first: Wish, actions: List<Action> } where actions.size <= 12

pub data Made { id: Text, guest: Guest, is_released: Bool = false }

// Returns the promises in the order that they were accepted.
pub fn act_out(history: History) -> List<Made> {
  (master, guests) = (guest_master(), Guest.all.map(guest => joined(guest.name)))
  _ = sets_limit(master, "2027-03-02", 1)

  var promises = List<Made>()
  for action in [Action.promise(history.first)] + history.actions {
    match action {
      :promise(Wish { guest, days_ahead, days }) => {
        (name, due) = ("Soul {promises.size}", from_today(master, days_ahead))
        id = promised(master, guests[Int(guest)], name, due.month, due.day, days: days)
        promises.push(Made { id, guest })
      }
      :release(which, is_by_guest) => {
        edit made = promises[which % promises.size]
        if made.is_released { continue }
        releaser = if is_by_guest { guests[Int(made.guest)] } else { master }
        releaser.send(Server.requests.release(seen(releaser, made.id)))
        made.is_released = true
      }
      :correct_date(which, day_of_march) => {
        made = promises[which % promises.size]
        if not made.is_released { redates(master, made.id, 3, day_of_march) }
      }
      :toggle_feast(days_ahead) => toggle_feast(master, from_today(master, days_ahead))
      :set_limit(days_ahead, names) => {
        since = from_today(master, days_ahead)
        _ = sets_limit(master, "{since}", names) catch e { expect e.message.contains("be split") }
      }
      :wait_ten_minutes => wait(10m)
      :wait_days(days) => wait(days * 24h)
      :restart => {
        kill()
        start([])
      }
    }
  }

  promises
}

pub fn toggle_feast(master: TestClient, day: Date) {
  entered = master.send(Server.feasts.of_year(none)).entered
  if entered.first_where(it => it.date == day) is some(feast) {
    _ = master.send(Server.feasts.remove(Seen.of(feast)))
  } else {
    _ = bars(master, "{day}") catch e { expect e.message.contains("be split") }
  }
}
