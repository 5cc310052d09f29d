// The form with which anyone asks for a name to be remembered.
import router
import widgets/toasts
import ../../share/anniversary { Anniversary }
import ../../share/dates
import ../../share/wording { Intention }
import ./layout { Field, Shell }
import ../../src/requests
import ../../src/account

view AskScreen() at "/ask" in Shell {
  live me = await Server.account.me()

  <title>"Ask for a remembrance"</title>
  <header>
    <hgroup>
      <h1>"Ask for a remembrance"</h1>
      <p>"The guest master reads each request. Once it's accepted, it's kept every year."</p>
    </hgroup>
  </header>
  <form
    class="card measure"
    on.submit={
      _ = await Server.requests.ask(form)
      form.reset()
      toasts.show("Your request has gone to the guest master.", kind: :success)
      if @me.role is :guest_master { router.push("/requests") } else { router.push("/names") }
    }
  >
    <RequestFields/>
    <footer><button class="primary">"Send the request"</button></footer>
  </form>
}

pub view RequestFields() {
  <WhoFields/>
  <WhenFields/>
  <label>
    "A note for the guest master (optional)"
    <textarea name="note" rows="3"></textarea>
  </label>
}

view WhoFields() {
  <h2 class="rubric">"Who"</h2>
  <Field label="Name to be read" name="name" required autocomplete="off"/>
  <div class="fields">
    <Field label="How to say it (optional)" name="said_as" autocomplete="off"/>
    <label>
      "Intention"
      <select name="intention" value="departed">
        for intention in Intention.all key intention {
          <option value={intention}>{intention.heading}</option>
        }
      </select>
    </label>
  </div>
}

view WhenFields() {
  <h2 class="rubric">"When, each year"</h2>
  <div class="fields">
    <DateFields/>
    <Field label="Days in a row" name="days" type="number" value="1" min="1" max="40" required/>
  </div>
  <p class="muted">
    "A triduum is 3 days, and a novena is 9. The days are never split. If this year's date has come by the time your request is accepted, it begins next year."
  </p>
}

pub view DateFields(initial: Anniversary? = none) {
  <Field label="Day" name="day" type="number" value={initial?.day} min="1" max="31" required/>
  <div>
    <label>
      "Month"
      <select name="month" value={initial?.month} required>
        <option value="">"Choose…"</option>
        for month in 1..=12 { <option value={month}>{dates.month_name(month)}</option> }
      </select>
    </label>
  </div>
}
