// Every promise, for the guest master to search and sort.
import fields
import extra/data_table { DataTable, FilterOption, Query }
import ../../share/dates
import ../../src/register { Entry, Standing }
import ./date_search
import ./layout { Shell }

// The table sorts by the entry's dates, and searches these, which are what it shows.
data Row { entry: Entry, date: Text, next: Text }

Row is fields.Fields

fn as_row(entry: Entry, hidden: [Text]) -> Row {
  Row {
    entry,
    date: if hidden.has("entry.date") { "" } else { dates.day_and_month(entry.date) },
    next: if hidden.has("entry.next") { "" } else { entry.next.map(dates.long) else "—" },
  }
}

view BookScreen() at "/book" in Shell {
  live entries = await Server.register.entries()
  var query = Query {}
  live columns = [
    data_table.column("entry.name", "Name", cell_class: "wrap"),
    data_table.column("entry.number", "Order"),
    data_table.column("entry.asked_by", "Asked by"),
    data_table.column("entry.date", "Date", searchable: false, also_shows: ["date"]),
    data_table.column("entry.days", "Days"),
    data_table.column("entry.next", "Next read", searchable: false, also_shows: ["next"]),
    data_table.column("entry.standing", "Standing", options: Standing.all.map(as_option)),
  ]
  live choices = data_table.column_choices()
  live hidden = @choices.arrange(@columns).filter(it => it.hidden).map(it => it.field)
  live rows = @entries.map(entry => as_row(entry, @hidden))
  live sought = date_search.dates_in(@query.search)
  live found = @rows.filter(row => {
    date_search.are_shown(@sought, [row.date, row.next, row.entry.name, row.entry.asked_by])
  })

  live table = data_table.table(
    @found,
    row => row.entry.request_id,
    @columns,
    @query,
    default_sort: "entry.number",
    choices: @choices,
    on.query: @query = value,
  )
  live kept = @entries.count(entry => entry.standing is not :released)

  <title>"The book"</title>
  <header>
    <hgroup>
      <h1>"The book"</h1>
      <p>"{@kept.with_noun("promise is", "promises are")} kept each year."</p>
    </hgroup>
    <div class="row">
      <a class="button ghost" href="/correspondents">"Correspondents"</a>
      <a class="button ghost" href="/old-book">"Paste the old book"</a>
      <a class="button" href="/write-in">"Write in a request"</a>
    </div>
  </header>
  <DataTable table={@table} label="Promises" empty="No request has been accepted yet.">
    view cell(row, field) {
      entry = row.entry
      match field {
        "entry.name" => <a class="row-link" href="/names/{entry.request_id}">{entry.name}</a>
        "entry.date" => "{row.date}"
        "entry.next" => "{row.next}"
        "entry.standing" => <span class="badge" class.warning={entry.standing is :moved}>
          {label(entry.standing)}
        </span>
        else => "{@table.cell_text(row, field)}"
      }
    }
  </DataTable>
}

fn as_option(standing: Standing) -> FilterOption {
  FilterOption { value: standing.name, label: label(standing) }
}

table label(standing: Standing) -> Str {
  :on_its_date => "On its date"
  :moved       => "Moved"
  :released    => "Released"
}
