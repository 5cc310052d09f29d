// One day of a week or a month, which leads to its reading list.
import ../../share/dates
import ../../src/reading { Day }

pub view DayTile(day: Day, is_today: Bool, is_chosen: Bool = false) {
  live summary = day.feast else "{day.names} of {day.limit}"

  <a
    class="day"
    class.feast={day.feast is not none}
    class.full={day.names >= day.limit}
    class.today={is_today}
    href="/reading?day={day.date}"
    aria-label="{dates.day_and_month(day.date)}: {@summary}"
    aria-current={if is_chosen { "date" }}
  >
    <b>"{day.date.day}"</b>
    if day.feast is some(feast) {
      <small>{feast}</small>
    } else if day.names > 0 {
      <small>"{day.names}" <span class="wide-only">" of {day.limit}"</span></small>
      <span class="gauge"><span style.width="{100 * day.names / day.limit}%"></span></span>
    }
  </a>
}

pub view Weekdays() {
  for name in dates.weekdays {
    <span class="weekday" aria-hidden="true">{name.first_bytes(3)}</span>
  }
}
