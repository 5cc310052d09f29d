// The names that are read on one day, set out to be read aloud from a screen or from paper.
import icons { Icon }
import time { Date }
import ../../share/dates
import ../../share/wording { Intention }
import ../../src/reading { Day, Line }
import ./day_tile { DayTile, Weekdays }
import ./layout { Shell }

view ReadingScreen(day: Date? = none) at "/reading" in Shell {
  live list = await Server.reading.list(day)
  live date = @list.day.date

  <title>"Reading for {dates.long(@date)}"</title>
  <header class="screen-only">
    <h1>"Reading list"</h1>
    <div class="row">
      <a class="button icon" href="/reading?day={dates.later(@date, -1)}" aria-label="Day before">
        <Icon name={icons.chevron_left}/>
      </a>
      <a class="button" href="/reading">"Today"</a>
      <a class="button icon" href="/reading?day={dates.later(@date, 1)}" aria-label="Day after">
        <Icon name={icons.chevron_right}/>
      </a>
      <button on.click={Window.print()}><Icon name={icons.printer}/>"Print"</button>
    </div>
  </header>
  <div class="days screen-only">
    <Weekdays/>
    for other in @list.week {
      <DayTile day={other} is_today={other.date == @list.today} is_chosen={other.date == @date}/>
    }
  </div>
  <Leaf day={@list.day} lines={@list.lines} today={@list.today}/>
}

view Leaf(day: Day, lines: List<Line>, today: Date) {
  <article class="leaf">
    <hgroup>
      <p class="rubric">
        {dates.weekday(day.date)}
        if day.date == today { ", today" }
      </p>
      <h2>{dates.long(day.date)}</h2>
    </hgroup>
    if day.feast is some(feast) {
      <p class="feast-name">{feast}</p>
      <p class="muted">"No names are read on a feast day."</p>
    } else if lines.is_empty() and day.is_written {
      <p class="muted">"There are no names for this day."</p>
    }
    for intention in Intention.all key intention {
      group = lines.filter(line => line.spoken.intention == intention)
      if group.is_empty() { continue }
      <div>
        <h3 class="rubric">{intention.heading}</h3>
        <ol>
          for line in group { <NameLine line={line} year={day.date.year}/> }
        </ol>
      </div>
    }
    if not day.is_written {
      <p class="muted">"The book hasn't been written for {day.date.year} yet."</p>
    } else if day.date > today and not lines.is_empty() {
      <small class="muted">"This list can change until the day begins."</small>
    }
  </article>
}

view NameLine(line: Line, year: Int) {
  live rubrics = asides(line, year)

  <li>
    <span class="name">{line.spoken.name}</span>
    if not @rubrics.is_empty() { <small>{@rubrics.join(" · ")}</small> }
  </li>
}

// What the reader is told about a name, and doesn't read aloud.
fn asides(line: Line, year: Int) -> List<Text> {
  var said = List<Text>()
  if not line.spoken.said_as.is_blank() { said.push("say “{line.spoken.said_as}”") }
  if line.days > 1 { said.push("day {line.day_of_run} of {line.days}") }
  if line.moved_from is some(due) {
    said.push(
      "moved from {if due.year == year { dates.day_and_month(due) } else { dates.long(due) }}"
    )
  }

  said
}
