// Where the guest master enters each year's feast days.
import calls
import time { Date }
import widgets/dialog
import ../../share/dates
import ../../src/church_year { Feast }
import ../../src/feasts
import ./layout { Field, Shell }
import ./moves { tell_moves }

view FeastsScreen(year: Int? = none) at "/feasts" in Shell {
  live shown = await Server.feasts.of_year(year)

  <title>"Feasts in {@shown.year}"</title>
  <header>
    <hgroup>
      <h1>"Feasts in {@shown.year}"</h1>
      <p>"No names are read on these days. Remembrances move to the next days with room."</p>
    </hgroup>
    <div class="pager">
      for other in @shown.years {
        <a href="/feasts?year={other}" aria-current={if other == @shown.year { "true" }}>
          "{other}"
        </a>
      }
    </div>
  </header>
  <div class="columns top">
    <div>
      if @shown.entered.is_empty() {
        <p class="empty">"No feasts have been entered for {@shown.year}."</p>
      }
      <ul class="list feasts" tabindex="-1">
        for feast in @shown.entered {
          <FeastRow feast={feast} is_past={feast.date <= @shown.today}/>
        }
      </ul>
    </div>
    <div class="stack">
      <NewFeastForm/>
      if not @shown.suggested.is_empty() {
        <Suggestions key={@shown.year} suggested={@shown.suggested}/>
      }
    </div>
  </div>
}

view FeastRow(feast: Feast, is_past: Bool) {
  live decision = calls.deciding_on(feast)

  fn remove() {
    detail =
      "Names will be read on {dates.long(feast.date)}, and those that moved for it can go back."
    if await dialog.confirm("Remove {feast.name}?", detail: detail, accept: "Remove") {
      tell_moves("Removed", await Server.feasts.remove(@decision.seen))
    }
  }

  <li class.muted={is_past}>
    <div>
      <span>{feast.name}</span>
      <small>"{dates.weekday(feast.date)} {dates.day_and_month(feast.date)}"</small>
    </div>
    if not is_past {
      <button class="ghost small" aria-label="Remove {feast.name}" on.click={await remove()}>
        "Remove"
      </button>
    }
  </li>
}

fn add_one(feast: Feast) {
  tell_moves("Added for {dates.long(feast.date)}", await Server.feasts.add([feast]))
}

view NewFeastForm() {
  <form
    class="card"
    on.submit={
      await add_one(form)
      form.reset()
    }
  >
    <h2>"Add a feast"</h2>
    <Field label="Feast" name="name" required autocomplete="off"/>
    <Field label="Date" name="date" type="date" required/>
    <footer><button class="primary">"Add the feast"</button></footer>
  </form>
}

view Suggestions(suggested: List<Feast>) {
  var unticked = Set<Date>()
  live ticked = suggested.filter(feast => not @unticked.has(feast.date))

  <form class="card" on.submit={tell_moves("Added", await Server.feasts.add(@ticked))}>
    <hgroup>
      <h2>"Suggested"</h2>
      <p>"The great feasts of the Western calendar, and your own on last year's dates."</p>
    </hgroup>
    <div class="ticks">
      for feast in suggested {
        <label>
          <input
            type="checkbox"
            aria-label="{feast.name}, {dates.day_and_month(feast.date)}"
            checked={not @unticked.has(feast.date)}
            on.change={
              if checked {
                _ = @unticked.swap_remove(feast.date)
              } else {
                _ = @unticked.add(feast.date)
              }
            }
          />
          <span>{feast.name}</span>
          <small>{dates.day_and_month(feast.date)}</small>
        </label>
      }
    </div>
    <footer>
      <button disabled={@ticked.is_empty()}>
        "Add {@ticked.size.with_noun("feast", "feasts")}"
      </button>
    </footer>
  </form>
}
