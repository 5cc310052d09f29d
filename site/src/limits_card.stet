// Shows and sets how many names are read in a day.
import calls
import ../../share/dates
import ../../src/limits { Limit, Limits }
import ./layout { Field }
import ./moves { tell_moves }

pub view LimitsCard(current: Limits) {
  <div class="card stack">
    <hgroup>
      <h2>"Names in a day"</h2>
      <p>
        "When a day is full, the promises that were accepted last move to the next days with room."
      </p>
    </hgroup>
    <ul class="list limits" tabindex="-1">
      <li><div class="figure">"Today: {current.names_today.with_noun("name", "names")}"</div></li>
      for limit in current.coming { <LimitRow limit={limit}/> }
    </ul>
    // allow(unchecked-edit): The form only suggests tomorrow's date.
    <form
      on.submit={
        tell_moves("The limit is set", await Server.limits.set(form))
        form.reset()
      }
    >
      <div class="fields">
        <Field label="New limit" name="names" type="number" min="1" required/>
        <Field
          label="Starting on"
          name="since"
          type="date"
          value="{dates.later(current.today, 1)}"
          required
        />
      </div>
      <footer><button class="primary">"Set the limit"</button></footer>
    </form>
  </div>
}

view LimitRow(limit: Limit) {
  live decision = calls.deciding_on(limit)

  <li>
    <div>"From {dates.long(limit.since)}: {limit.names.with_noun("name", "names")}"</div>
    <button
      class="ghost small"
      aria-label="Cancel the limit from {dates.long(limit.since)}"
      on.click={tell_moves("The limit is canceled", await Server.limits.cancel(@decision.seen))}
    >
      "Cancel"
    </button>
  </li>
}
