// Every promise, for the guest master to search and sort.
import extra/data_table { FilterOption }
import ../../share/dates
import ../../src/register { Entry, Standing }
import ./dated_table { DatedTable }
import ./layout { Shell }

view BookScreen() at "/book" in Shell {
  live entries = await Server.register.entries()
  live kept = @entries.count(entry => entry.standing is not :released)

  <title>"The book"</title>
  <header>
    <hgroup>
      <h1>"The book"</h1>
      <p>"{@kept.with_noun("promise is", "promises are")} kept each year."</p>
    </hgroup>
    <div class="row">
      <a class="button ghost" href="/correspondents">"Correspondents"</a>
      <a class="button ghost" href="/old-book">"Paste the old book"</a>
      <a class="button" href="/write-in">"Write in a request"</a>
    </div>
  </header>
  <Promises entries={@entries}/>
}

view Promises(entries: List<Entry>) {
  live columns = [
    data_table.column("name", "Name", cell_class: "wrap"),
    data_table.column("number", "Order"),
    data_table.column("asked_by", "Asked by"),
    data_table.column("date", "Date"),
    data_table.column("days", "Days"),
    data_table.column("next", "Next read"),
    data_table.column("standing", "Standing", options: Standing.all.map(as_option)),
  ]

  <DatedTable
    items={entries}
    id_of={entry => entry.request_id}
    columns={@columns}
    default_sort="number"
    date_fields={["date", "next"]}
    date_in={date_in}
    also_in={entry => [entry.name, entry.asked_by]}
    label="Promises"
    empty="No request has been accepted yet."
  >
    view cell(entry, field, text) {
      match field {
        "name" => <a class="row-link" href="/names/{entry.request_id}">{entry.name}</a>
        "standing" => <span class="badge" class.warning={entry.standing is :moved}>
          {label(entry.standing)}
        </span>
        else => "{text}"
      }
    }
  </DatedTable>
}

fn date_in(entry: Entry, field: Str) -> Text {
  if field == "date" {
    dates.day_and_month(entry.date)
  } else {
    entry.next.map(dates.long) else "—"
  }
}

fn as_option(standing: Standing) -> FilterOption {
  FilterOption { value: standing.name, label: label(standing) }
}

table label(standing: Standing) -> Str {
  :on_its_date => "On its date"
  :moved       => "Moved"
  :released    => "Released"
}
