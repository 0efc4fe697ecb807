// A table's filters are buttons, which aren't printed, so this says on paper what's chosen in them.
import fields
import extra/data_table { Column }

pub view PrintedFilters<T: fields.Fields + Owned + Copy>(table: data_table.table<T>) {
  fn describe(column: Column) -> Text? {
    options = table.filter_options(column)
    labels = table.shown_query.filter_values(column.field).map(chosen => {
      options.first_where(option => option.value == chosen)?.label else chosen
    })

    if labels.is_empty() { none } else { "{column.label}: {labels.sorted().join(", ")}" }
  }

  live filters = table.all_columns.filter_map(column => describe(column))

  if not @filters.is_empty() { <p class="print-only">{@filters.join(" · ")}</p> }
}
