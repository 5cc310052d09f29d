// The requests that are waiting for the guest master's answer.
import calls
import widgets/dialog
import widgets/toasts
import ../../share/anniversary { each_year }
import ../../share/dates
import ../../src/answers { Waiting }
import ../../src/requests { Asked }
import ./layout { Shell }
import ./reminder_parts { Alerts }
import ./request_parts { YearList }
import ../../src/reminders

view RequestsScreen() at "/requests" in Shell {
  live queue = await Server.answers.waiting()
  live to_do = await Server.reminders.current()

  <title>"Requests"</title>
  <header>
    <hgroup>
      <h1>"Requests"</h1>
      <p>
        "The oldest are first. When a day is crowded, the promise that you accept first has it."
      </p>
    </hgroup>
  </header>
  <Alerts reminders={@to_do}/>
  if @queue.is_empty() { <p class="empty">"No requests are waiting."</p> }
  <ul class="cards" tabindex="-1">
    for waiting in @queue key waiting.proposal.asked.id { <RequestCard waiting={waiting}/> }
  </ul>
}

view RequestCard(waiting: Waiting) {
  live asked = waiting.proposal.asked
  live name = @asked.wording.name
  live decision = calls.deciding_on(waiting.proposal)
  var is_declining = false

  <li class="card stack">
    <hgroup>
      <p class="rubric">{@asked.wording.intention.heading}</p>
      <h2><a href="/names/{@asked.id}">{@name}</a></h2>
      if not @asked.wording.said_as.is_blank() { <p>"Say “{@asked.wording.said_as}”"</p> }
      <p>{each_year(@asked.anniversary, @asked.days)}</p>
    </hgroup>
    if not @asked.wording.note.is_blank() { <blockquote>{@asked.wording.note}</blockquote> }
    <div>
      <small class="muted">"If you accept it next, it's first read on"</small>
      <YearList years={[waiting.first]}/>
    </div>
    <footer class="stack">
      <small class="muted">"Asked by {waiting.guest} on {dates.long(waiting.asked_on)}"</small>
      <div class="row">
        <button class="primary" aria-label="Accept {@name}" on.click={await accept(@decision.seen)}>
          "Accept"
        </button>
        <button class="ghost" aria-label="Decline {@name}" on.click={@is_declining = true}>
          "Decline…"
        </button>
      </div>
    </footer>
    if @is_declining {
      <DeclineDialog asked={@asked} on.close={@is_declining = false}/>
    }
  </li>
}

fn accept(seen: calls.Seen<answers.Proposal>) {
  first = await Server.answers.accept(seen)
  name = seen.value.asked.wording.name
  toasts.show("{name} will first be read on {first.dates.in_words()}.", kind: :success)
}

view DeclineDialog(asked: Asked, on.close) {
  live decision = calls.deciding_on(asked)

  <dialog.Dialog aria-label="Decline the request" on.close={on.close()}>
    <form on.submit={await Server.answers.decline(@decision.seen, form)}>
      <h2>"Decline the request for {asked.wording.name}?"</h2>
      <label>
        "A word to the guest (optional)"
        <textarea name="reply" rows="3" autofocus></textarea>
      </label>
      <footer>
        <button class="danger">"Decline"</button>
        <button type="button" on.click={on.close()}>"Cancel"</button>
      </footer>
    </form>
  </dialog.Dialog>
}
