// One request and all of its years, for the guest who asked or for a guest master.
import calls
import editing { Draft }
import router
import widgets/dialog
import ../../share/anniversary { each_year }
import ../../share/dates
import ../../share/wording { Intention }
import ../../src/redating
import ../../src/requests { Asked, Record }
import ./ask_screen { DateFields }
import ./layout { Field, Shell }
import ./request_parts { StatusNote, YearList }

view RecordScreen(id: Text) at "/names/{id}" in Shell {
  live record = await Server.requests.one(id)
  live asked = @record.followed.asked

  <title>{@asked.wording.name}</title>
  <header>
    <hgroup>
      <p class="rubric">{@asked.wording.intention.heading}</p>
      <h1>{@asked.wording.name}</h1>
      <p>{each_year(@asked.anniversary, @asked.days)}</p>
    </hgroup>
  </header>
  <div class="columns top">
    <div class="card stack">
      <h2>"Dates"</h2>
      <StatusNote followed={@record.followed}/>
      <YearList years={@record.followed.years}/>
      if @asked.status is :promised {
        <p class="muted">
          "Until a remembrance begins, its dates can change as feasts are entered or room opens. Another year is added each New Year."
        </p>
      }
    </div>
    <div class="card stack">
      <h2>"The request"</h2>
      <Facts record={@record}/>
      <Buttons record={@record}/>
    </div>
  </div>
}

view Facts(record: Record) {
  live wording = record.followed.asked.wording

  <dl class="facts">
    <div>
      <dt>"Asked by"</dt>
      <dd>
        if record.correspondent_id is some(id) {
          <a href="/correspondents/{id}">{record.asked_by}</a>
        } else {
          {record.asked_by}
        }
        ", on {dates.long(record.asked_on)}"
      </dd>
    </div>
    if not @wording.said_as.is_blank() {
      <div><dt>"How to say it"</dt><dd>{@wording.said_as}</dd></div>
    }
    if not @wording.note.is_blank() {
      <div><dt>"Note for the guest master"</dt><dd>{@wording.note}</dd></div>
    }
  </dl>
}

view Buttons(record: Record) {
  live asked = record.followed.asked
  live decision = calls.deciding_on(@asked)
  var is_correcting = false
  var is_redating = false

  fn take_back() {
    question = "Take back the request for {@asked.wording.name}?"
    if await dialog.confirm(
      question,
      detail: "It will be erased.",
      accept: "Take it back",
      is_destructive: true,
    ) {
      await Server.requests.take_back(@decision.seen)
      router.replace("/")
    }
  }

  fn release() {
    question = "Release the promise for {@asked.wording.name}?"
    detail = "The name will no longer be read each year, and its place in the book is given up. Days that have begun are finished."
    if await dialog.confirm(question, detail: detail, accept: "Release it", is_destructive: true) {
      await Server.requests.release(@decision.seen)
    }
  }

  <div class="row">
    if record.may_correct {
      <button on.click={@is_correcting = true}>"Correct the words"</button>
    }
    if record.may_correct_date {
      <button on.click={@is_redating = true}>"Correct the date"</button>
    }
    if record.may_take_back { <button on.click={await take_back()}>"Take back"</button> }
    if @asked.status is :promised {
      <button on.click={await release()}>"Release the promise"</button>
    }
  </div>
  if @is_correcting {
    <CorrectionDialog asked={@asked} on.close={@is_correcting = false}/>
  }
  if @is_redating {
    <DateDialog record={record} on.close={@is_redating = false}/>
  }
}

view CorrectionDialog(asked: Asked, on.close) {
  var draft = Draft.of(asked.wording)

  <dialog.Dialog aria-label="Correct the words" on.close={on.close()}>
    <form
      edits={edit @draft}
      key={asked.id}
      on.submit={
        await Server.requests.correct(asked.id, form)
        on.close()
      }
    >
      <h2>"Correct the words"</h2>
      <Field label="Name to be read" value={edit @draft.name} required autofocus/>
      <Field label="How to say it (optional)" value={edit @draft.said_as}/>
      <label>
        "Intention"
        <select value={edit @draft.intention}>
          for intention in Intention.all key intention {
            <option value={intention}>{intention.heading}</option>
          }
        </select>
      </label>
      <label>
        "A note for the guest master (optional)"
        <textarea rows="3" value={edit @draft.note}></textarea>
      </label>
      <footer>
        <button class="primary">"Save"</button>
        <button type="button" on.click={on.close()}>"Cancel"</button>
      </footer>
    </form>
  </dialog.Dialog>
}

view DateDialog(record: Record, on.close) {
  // This doesn't follow the book, so that the server can tell if someone else has been first.
  var opened = record
  live asked = @opened.followed.asked

  <dialog.Dialog aria-label="Correct the date" on.close={on.close()}>
    // allow(unchecked-edit): the server refuses an old form, where a Draft would take in the change.
    <form
      on.submit={
        await Server.redating.correct(@asked.id, @opened.corrections, form)
        form.reset()
        on.close()
      }
    >
      <h2>"Correct the date"</h2>
      <div class="fields"><DateFields initial={@asked.anniversary}/></div>
      <p class="muted">
        "The promise keeps its place in the book, so later ones may move. Days that have begun stay as they are. If the new date has passed, a reading that's still owed is made from tomorrow."
      </p>
      <footer>
        <button class="primary">"Save"</button>
        <button type="button" on.click={on.close()}>"Cancel"</button>
      </footer>
    </form>
  </dialog.Dialog>
}
