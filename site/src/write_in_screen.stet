// The form with which a guest master enters what was asked by letter or at the door.
import router
import text_search
import widgets/combobox
import widgets/toasts
import ../../share/anniversary { Anniversary, Days }
import ../../share/wording { Wording }
import ../../src/correspondents { Listed, Sender }
import ./ask_screen { RequestFields }
import ./layout { Shell }

const most_options = 30

view WriteInScreen() at "/write-in" in Shell {
  live everyone = await Server.correspondents.list()

  <title>"Write in a request"</title>
  <header>
    <hgroup>
      <h1>"Write in a request"</h1>
      <p>
        "For someone who asks by letter or at the door. It's accepted at once, at the end of the book."
      </p>
    </hgroup>
  </header>

  // allow(unchecked-edit): The form only adds, and the saved correspondents are only offered.
  <form
    class="card measure"
    on.submit={
      await write_in(form)
      form.reset()
      router.push("/book")
    }
  >
    <SenderFields everyone={@everyone}/>
    <RequestFields/>
    <footer><button class="primary">"Write it in"</button></footer>
  </form>
}

fn write_in(sender: Sender, wording: Wording, anniversary: Anniversary, days: Days) {
  first = await Server.correspondents.write_in(sender, wording, anniversary, days)
  toasts.show("{wording.name} will first be read on {first.dates.in_words()}.", kind: :success)
}

view SenderFields(everyone: List<Listed>) {
  var typed = ""
  var picked_id: Text? = none
  live picked = everyone.first_where(it => @picked_id == it.id)
  live matches = everyone.filter(it => text_search.contains("{it.name} {it.address}", @typed))

  <h2 class="rubric">"Correspondent"</h2>
  if @picked is some(known) {
    <input type="hidden" name="sender" value="picked"/>
    <input type="hidden" name="sender.picked" value={known.id}/>
    <div class="row">
      <p class="address">"{known.name}\n{known.address}"</p>
      <button type="button" class="ghost small end" on.click={@picked_id = none}>
        "Someone else"
      </button>
    </div>
  } else {
    <input type="hidden" name="sender" value="typed"/>
    <div class="picker">
      <label for="asked-by">"Asked by"</label>
      <combobox.Combobox
        id="asked-by"
        name="sender.typed.name"
        placeholder="A new name, or one that's known"
        required
        text={@typed}
        options={@matches[..min(@matches.size, most_options)]}
        no_options=""
        on.input={@typed = value}
        on.pick={@picked_id = value.id}
      >
        view row(known) {
          "{known.name} " <small class="muted">{known.address}</small>
        }
      </combobox.Combobox>
    </div>
    <label>
      "Postal address (optional)"
      <textarea name="sender.typed.address" rows="3" autocomplete="off"></textarea>
    </label>
  }
}
