// The people who have asked by letter or at the door, and each one's promises.
import editing { Draft }
import extra/data_table { DataTable }
import widgets/dialog
import ../../share/correspondent { Correspondent }
import ../../src/correspondents
import ./layout { Field, Shell }
import ./request_parts { NameCard }

view CorrespondentsScreen() at "/correspondents" in Shell {
  live everyone = await Server.correspondents.list()
  live columns = [
    data_table.column("name", "Name", cell_class: "wrap"),
    data_table.column("address", "Address", cell_class: "wrap"),
    data_table.column("promises", "Promises"),
  ]
  live table = data_table.table(@everyone, listed => listed.id, @columns, default_sort: "name")

  <title>"Correspondents"</title>
  <header>
    <hgroup>
      <h1>"Correspondents"</h1>
      <p>"Those who have asked by letter or at the door."</p>
    </hgroup>
    <a class="button" href="/write-in">"Write in a request"</a>
  </header>
  <DataTable table={@table} label="Correspondents" empty="No request has been written in yet.">
    view cell(listed, field) {
      match field {
        "name" => <a class="row-link" href="/correspondents/{listed.id}">{listed.name}</a>
        else => "{@table.cell_text(listed, field)}"
      }
    }
  </DataTable>
}

view CorrespondentScreen(id: Text) at "/correspondents/{id}" in Shell {
  live dossier = await Server.correspondents.one(id)
  var is_correcting = false

  <title>{@dossier.who.name}</title>
  <header>
    <hgroup>
      <p class="rubric">"Correspondent"</p>
      <h1>{@dossier.who.name}</h1>
      <p class="address">
        if @dossier.who.address.is_blank() { "No address" } else { {@dossier.who.address} }
      </p>
    </hgroup>
    <button on.click={@is_correcting = true}>"Correct the name or address"</button>
  </header>
  <ul class="cards">
    for followed in @dossier.promises key followed.asked.id { <NameCard followed={followed}/> }
  </ul>
  if @is_correcting {
    <CorrectionDialog id={id} who={@dossier.who} on.close={@is_correcting = false}/>
  }
}

view CorrectionDialog(id: Text, who: Correspondent, on.close) {
  var draft = Draft.of(who)

  <dialog.Dialog aria-label="Correct the name or address" on.close={on.close()}>
    <form
      edits={edit @draft}
      key={id}
      on.submit={
        await Server.correspondents.correct(id, form)
        on.close()
      }
    >
      <h2>"Correct the name or address"</h2>
      <Field label="Name" value={edit @draft.name} required autofocus/>
      <label>
        "Postal address (optional)"
        <textarea rows="3" value={edit @draft.address}></textarea>
      </label>
      <footer>
        <button class="primary">"Save"</button>
        <button type="button" on.click={on.close()}>"Cancel"</button>
      </footer>
    </form>
  </dialog.Dialog>
}
