// Where the guest master pastes the promises of the paper book.
import router
import extra/code_view
import extra/data_table
import widgets/toasts
import ../../share/dates { Span }
import ../../src/old_book { Placed, Preview }
import ../../src/pasted_lines { Fault }
import ./dated_table { DatedTable }
import ./layout { Shell }

data Previewed { text: Text, preview: Preview }

view OldBookScreen() at "/old-book" in Shell {
  live size = await Server.old_book.size_of_book()
  var typed = ""
  var previewed: Previewed? = none

  fn preview(take text: Text) {
    @previewed = none
    found = await Server.old_book.preview(text)
    @previewed = Previewed { text, preview: found }
  }

  fn confirm(take text: Text) {
    count = await Server.old_book.confirm(text) catch refusal {
      // The book has changed, and may be in the way of other lines too.
      if refusal.kind is :invalid { await preview(text) }
      fail refusal
    }

    toasts.show(
      "{count.with_noun("promise has", "promises have")} been written in.",
      kind: :success,
    )
    router.push("/book")
  }

  <title>"Paste the old book"</title>
  <header>
    <hgroup>
      <h1>"Paste the old book"</h1>
      <p>
        "The book has {@size.with_noun("promise", "promises")}. These go at its end, in their order."
      </p>
    </hgroup>
  </header>
  <form class="card paste" data-never-store="" on.submit={await preview(@typed)}>
    <label for="lines">"Lines from a spreadsheet"</label>
    <code_view.CodeField id="lines" indent="\t" value={edit @typed}/>
    <p class="muted">
      "Up to 1,000 lines, with one promise on each. The columns are: asked by, address, name to be read, date (such as 4 May), days, intention (departed, living, sick or thanksgiving) and how to say it. The last three may be empty, meaning 1, departed and nothing."
    </p>
    <footer><button>"Preview"</button></footer>
  </form>

  // The faults stay while they're being mended, but only what was previewed can be confirmed.
  if @previewed is some(previewed) {
    match previewed.preview {
      :faulty(faults) => <Faults faults={faults}/>
      :too_full(fault) => <Faults faults={[fault]}/>
      :fits(_) if previewed.text != @typed => {}
      :fits(placed) => {
        <header>
          <hgroup>
            <h2>"Every line fits"</h2>
            <p>"Nothing is saved until you confirm."</p>
          </hgroup>
          <button class="primary" on.click={await confirm(previewed.text)}>
            "Confirm {placed.size.with_noun("promise", "promises")}"
          </button>
        </header>
        <FirstDates placed={placed}/>
      }
    }
  }
}

view Faults(faults: List<Fault>) {
  <p class="alert danger" role="alert">
    "{faults.size.with_noun("line is", "lines are")} in the way. Nothing can be saved until that's mended."
  </p>
  <ul class="list faults">
    for fault in faults {
      <li><div><b>"Line {fault.line}: "</b>{fault.reason}</div></li>
    }
  </ul>
}

view FirstDates(placed: List<Placed>) {
  live columns = [
    data_table.column("line", "Line"),
    data_table.column("name", "Name", cell_class: "wrap"),
    data_table.column("asked_by", "Asked by", cell_class: "wrap"),
    data_table.column("first.first", "First read"),
  ]

  <DatedTable
    items={placed}
    id_of={it => "{it.line}"}
    columns={@columns}
    default_sort="line"
    date_fields={["first.first"]}
    date_in={(it, _) => it.first.in_words()}
    also_in={it => ends_of(it.first) + [it.name, it.asked_by]}
    label="Lines"
  />
}

// "4–6 May 2027" shows 4 May 2027 and 6 May 2027 too.
fn ends_of(span: Span) -> List<Text> { [span.first, span.last].map(dates.long) }
