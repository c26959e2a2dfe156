// The selected eggs, a row each.
import browser
import fields
import icons { Icon }
import extra/data_table { Column, column }
import ../board
import ../hatchery
import ../listing
import ../rules/egg { Egg }
import ../rules/search
import ../rules/download
import ../rules/words
import ./egg_details { EggLink }

data Row {
  id: Int,
  outcome: Text,
  parents: Text,
  stored: Int,
  week: Int,
  tray: Text,
  age: Int,
  lost: Int,
  searched: Text,
}

Row is fields.Fields

fn row_for(egg: Egg, search_words: [Text]) -> Row {
  Row {
    id: egg.id,
    outcome: egg.outcome.label,
    parents: egg.pen.parents(),
    stored: egg.stored_days,
    week: egg.week_set,
    tray: egg.tray.label(),
    age: egg.age(),
    lost: egg.latest_loss(),
    searched: search.text_of(egg, search_words),
  }
}

pub view SelectedList() {
  live query = listing.query_of(:selected)
  live search_words = @query.search_words()
  live rows = board.selected.map(egg => row_for(egg, @search_words))
  live shown = [
    column("id", "Egg", cell_class: "card-top"),
    column("outcome", "Outcome", cell_class: "card-top"),
    column("parents", "Parents"),
    column("stored", "Days stored", cell_class: "wide-only"),
    column("week", "Week set", cell_class: "wide-only"),
    column("tray", "Tray"),
    column("age", "Last weighed"),
    column("lost", "Lost"),
  ]

  // The table looks only through the text that search.stet gives it, whatever the columns show.
  live columns = @shown.map(own => Column { ..own, searchable: false })
    + [column("searched", "", sortable: false, hidden: true)]
  live table = data_table.table(
    @rows,
    row => "{row.id}",
    @columns,
    @query,
    on.query: listing.set_query(:selected, value),
  )

  // The file has the rows that the search has left, in the table's order.
  fn save_file() {
    found = @table.matching_rows().map(row => hatchery.egg_with_id(row.id))
    Files.download(File([download.write(found)], "eggs.csv"))
  }

  <div class="row">
    <data_table.Search table={@table} label="Search these eggs"/>
    <button class="end" disabled={@table.total == 0} on.click={save_file()}>
      <Icon name={icons.download}/>"Download CSV"
    </button>
  </div>
  <data_table.Table
    table={@table}
    label="Selected eggs"
    empty="No eggs are selected. Loosen a box, or press Clear."
  >
    view cell(row, field) {
      match field {
        "id" => <EggLink id={row.id}/>
        "outcome" => <OutcomeName egg={hatchery.egg_with_id(row.id)}/>
        "age" => "Day {row.age}"
        "lost" => "{words.percent(row.lost)}"
        else => "{@table.cell_text(row, field)}"
      }
    }
  </data_table.Table>
  <data_table.Footer table={@table}/>
}

view OutcomeName(egg: Egg) {
  <span class="swatch {egg.outcome.name}" style.vertical-align="-2px"></span>
  " {egg.outcome.label}"
}
