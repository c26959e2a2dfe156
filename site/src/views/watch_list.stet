// The incubating eggs that are heading outside the corridor. Boxes and picks don't narrow it, so
// that looking into one question can't hide an egg that needs help.
import fields
import extra/data_table { column }
import ../hatchery
import ../listing
import ../rules/advice
import ../rules/corridor { Band, Corridor }
import ../rules/egg { Egg, final_day }
import ../rules/forecast { trend_days }
import ../rules/scale
import ../rules/warning { Warning }
import ../rules/words
import ./egg_details { EggLink }

data Row {
  id: Int,
  tray: Text,
  parents: Text,
  age: Int,
  lost: Int,
  expected: Int,
  departure: Text,
  needs: Text,
}

Row is fields.Fields

fn row_for(warning: Warning) -> Row {
  egg = warning.egg
  Row {
    id: egg.id,
    tray: egg.tray.label(),
    parents: egg.pen.parents(),
    age: egg.age(),
    lost: egg.latest_loss(),
    expected: forecast.expected_loss(egg, final_day),
    departure: words.departure(warning),
    needs: advice.need(warning).label,
  }
}

pub view WatchList() {
  live unjudged =
    hatchery.eggs.count(egg => egg.outcome == :incubating and not forecast.has_trend(egg))

  <p id="watch-summary" class="note">
    if hatchery.corridor is none {
      {words.no_corridor()}
    } else {
      "Of {words.eggs(hatchery.tally.incubating)} incubating, these are outside the corridor, or "
      "will be if they go on as they have for the past {trend_days} days, or since they were set if "
      "they’re younger. The worst come first, and your selection never hides one."
    }
  </p>
  if @unjudged > 0 {
    <p id="unjudged">"{words.eggs(@unjudged)} can’t be judged yet, with only Day 0 weighed."</p>
  }
  if hatchery.corridor is some(corridor) { <Warnings corridor={corridor}/> }
}

view Warnings(corridor: Corridor) {
  live query = listing.query_of(:off_course)
  live ending = corridor.on(final_day)
  live rows = hatchery.warnings.map(row_for).sorted_by(row => -@ending.distance_to(row.expected))
  live columns = [
    column("id", "Egg", cell_class: "card-top"),
    column("tray", "Tray"),
    column("parents", "Parents", cell_class: "wide-only"),
    column("age", "Day", cell_class: "wide-only"),
    column("lost", "Lost", cell_class: "wide-only"),
    column("course", "Course", cell_class: "card-top", has_data: false),
    column("departure", "Corridor"),
    column("expected", "By day {final_day}"),
    column("needs", "Needs"),
  ]
  live table = data_table.table(
    @rows,
    row => "{row.id}",
    @columns,
    @query,
    on.query: listing.set_query(:off_course, value),
  )

  <data_table.Table
    table={@table}
    label="Eggs heading off course"
    empty="No egg that can be judged is heading off course."
  >
    view cell(row, field) {
      match field {
        "id" => <EggLink id={row.id}/>
        "lost" => "{words.percent(row.lost)}"
        "expected" => "{words.percent(row.expected)}"
        "course" => <Course egg={hatchery.egg_with_id(row.id)} bands={corridor.bands}/>
        else => "{@table.cell_text(row, field)}"
      }
    }
  </data_table.Table>
  <data_table.Footer table={@table}/>
}

// Measures losses from the middle of the corridor, which lays it flat enough for a small drawing.
fn flattened(bands: [Band], losses: [Int], first_day: Int = 0) -> Text {
  scale.points(
    List.filled_by(losses.size, i => losses[i] - bands[first_day + i].middle()),
    first_day: first_day,
  )
}

view Course(egg: Egg, bands: [Band]) {
  live floor = flattened(bands, bands.map(band => band.low))
  live ceiling = flattened(bands, bands.map(band => band.high))

  <svg viewBox="0 -1000 {final_day} 2000" preserveAspectRatio="none" aria-hidden="true">
    <g transform="scale(1 -1)">
      <path class="band" d="M{@floor} V0 Z M{@ceiling} V0 Z"/>
      <polyline points={flattened(bands, egg.curve.map(loss => loss))}/>
      <polyline
        class="ahead"
        points={flattened(bands, forecast.course(egg), first_day: egg.age())}
      />
    </g>
  </svg>
}
