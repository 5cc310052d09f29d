// A data table that's searched by its dates as it shows them, and not as they're saved.
import fields
import extra/data_table { Column, DataTable, Query }
import ./date_search

// The table sorts by the item's dates, and searches `dates`, which has them in words.
data Row<T> { item: T, dates: Text }

Row<T: fields.Fields> is fields.Fields

// - `columns` and `default_sort` name the item's fields.
// - `date_fields` says which columns are dates, and `date_in` gives the words for one of those.
// - `also_in` gives the other texts in which a date is sought, since a name may look like one.
// - `cell` draws any other column, given its field and its usual text.
pub view DatedTable<T: fields.Fields + Owned + Copy>(
  items: List<T>,
  id_of: fn(T) -> Text,
  columns: List<Column>,
  default_sort: Str,
  date_fields: List<Text>,
  date_in: fn(T, Str) -> Text,
  also_in: fn(T) -> List<Text>,
  label: Str,
  empty: Str = "",
  cell: view(T, Text, Text) = view(_item, _field, text) { "{text}" },
) {
  var query = Query {}
  live row_columns = columns.map(column => for_row(column, date_fields))
  live choices = data_table.column_choices()

  // A hidden date is left out, so that a row isn't found by a date that it doesn't show.
  live visible =
    @choices.arrange(@row_columns).filter(it => not it.hidden).map(it => in_item(it.field))
  live visible_dates = date_fields.filter(field => @visible.has(field))
  live rows = items.map(item => {
    Row { item, dates: @visible_dates.map(field => date_in(item, field)).join(" ") }
  })

  // The table looks for each word by itself, so it's only given the rows that have each whole date.
  live sought = date_search.dates_in(@query.search)
  live found = @rows.filter(
    row => @sought.is_empty() or date_search.are_shown(@sought, [row.dates] + also_in(row.item))
  )
  live table = data_table.table(
    @found,
    row => id_of(row.item),
    @row_columns,
    @query,
    default_sort: in_row(default_sort),
    choices: @choices,
    on.query: @query = value,
  )

  <DataTable table={@table} label={label} empty={empty}>
    view cell(row, field) {
      own_field = in_item(field)
      if date_fields.has(own_field) {
        "{date_in(row.item, own_field)}"
      } else {
        cell(row.item, own_field, @table.cell_text(row, field))
      }
    }
  </DataTable>
}

fn for_row(column: Column, date_fields: [Text]) -> Column {
  field = in_row(column.field)
  if not date_fields.has(column.field) { return Column { ..column, field } }
  Column { ..column, field, searchable: false, also_shows: ["dates"] }
}

fn in_row(field: Str) -> Text { "item.{field}" }

fn in_item(field: Str) -> Text {
  field.strip_prefix("item.") else panic("each column is the item's")
}
