// What's waiting for the guest master to do.
import server/backend { Now, Staff }
import ./state { State }

// From October on, it's time to enter the next year's feasts.
const planning_month = 10

pub data Reminders { waiting: Int, year_without_feasts: Int?, needs_zone: Bool }

export query current(_: Staff, db: State, now: Now) -> Reminders {
  today = db.today(now)
  last_year = if today.month >= planning_month { today.year + 1 } else { today.year }
  Reminders {
    waiting: db.requests.all_by(it => it.waiting).count(),
    year_without_feasts: [today.year, last_year].first_where(year => not db.has_feasts_in(year)),
    needs_zone: db.clock == state.HouseClock {},
  }
}
