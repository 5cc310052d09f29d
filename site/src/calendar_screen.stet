// A month of the book, with its feasts and how full each day is.
import icons { Icon }
import time { YearMonth }
import ../../share/dates
import ../../src/reading
import ./day_tile { DayTile, Weekdays }
import ./layout { Shell }

view CalendarScreen(month: YearMonth? = none) at "/calendar" in Shell {
  live shown = await Server.reading.month(month)
  live title = "{dates.month_name(@shown.month.month)} {@shown.month.year}"

  <title>{@title}</title>
  <header>
    <hgroup>
      <h1>{@title}</h1>
      if @shown.days.all(day => day.is_written) {
        <p>"Choose a day to see its names."</p>
      } else {
        <p>"The book hasn't been written for {@shown.month.year} yet."</p>
      }
    </hgroup>
    <div class="row screen-only">
      if @shown.month.plus_months(-1) is some(before) {
        <a class="button icon" href="/calendar?month={before}" aria-label="Month before">
          <Icon name={icons.chevron_left}/>
        </a>
      }
      <a class="button" href="/calendar">"This month"</a>
      if @shown.month.plus_months(1) is some(after) {
        <a class="button icon" href="/calendar?month={after}" aria-label="Month after">
          <Icon name={icons.chevron_right}/>
        </a>
      }
    </div>
  </header>
  <MonthLinks shown={@shown.month}/>
  <div class="days month">
    <Weekdays/>
    for _ in 0..dates.days_since_sunday(@shown.month.first_day()) { <span class="blank"></span> }
    for day in @shown.days { <DayTile day={day} is_today={day.date == @shown.today}/> }
  </div>
  <p class="legend">
    <span class="feast">"Feast, with no names"</span>
    <span class="full">"Full"</span>
  </p>

  // A phone's tiles have no room for a feast's name.
  <ul class="list narrow-only">
    for day in @shown.days {
      if day.feast is some(feast) {
        <li><div>{feast}</div>{dates.day_and_month(day.date)}</li>
      }
    }
  </ul>
}

view MonthLinks(shown: YearMonth) {
  <div class="pager screen-only">
    for month in 1..=12 {
      <a
        href="/calendar?month={YearMonth { ..shown, month }}"
        aria-label={dates.month_name(month)}
        aria-current={if month == shown.month { "true" }}
      >
        {dates.month_name(month).first_bytes(3)}
      </a>
    }
  </div>
}
