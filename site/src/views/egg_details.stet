// Everything that's known about one egg.
import fields
import icons { Icon }
import extra/data_table { Query, column }
import widgets/dialog
import ../board
import ../hatchery
import ../rules/egg { Egg }
import ../rules/gates
import ../rules/selection { Selection }
import ../rules/story
import ../rules/words
import ../spotted
import ./plot { Axes, CorridorEdges, CorridorFill, Layer, Trace }

// In a data table, this makes its whole row open the egg.
pub view EggLink(id: Int) {
  <button class="link row-link" aria-label="Open egg {id}" on.click={spotted.open(id)}>
    "{id}"
  </button>
}

// The dialog hands the focus back as it goes, so the chart can only take it after that.
action find_eggs_like(egg: Egg) {
  skip if running

  board.start_over_with(Selection { boxes: gates.like(egg) })
  spotted.close()
  await next_draw()
  Window.focus("brush")
  Window.scroll_into_view("curves")
}

pub view EggDetails(egg: Egg) {
  <dialog.Sheet side={:right} class="sheet" aria-label="Egg {egg.id}" on.close={spotted.close()}>
    <article class={egg.outcome.name}>
      <header>
        <span class="swatch"></span>
        <hgroup>
          <h2>"Egg {egg.id}"</h2>
          <p>
            {egg.outcome.label} if egg.outcome == :incubating { ", day {egg.age()}" }
          </p>
        </hgroup>
        <button class="ghost icon" aria-label="Close" on.click={spotted.close()}>
          <Icon name={icons.x}/>
        </button>
      </header>
      <p class="story">{story.tell(egg, hatchery.corridor)}</p>
      <Axes class="portrait">
        <Layer><CorridorFill/><CorridorEdges/><Trace egg={egg}/></Layer>
      </Axes>
      <Facts egg={egg}/>
      if gates.like(egg).all(box => box.holds(egg)) {
        <button class="primary" on.click={find_eggs_like(egg)}>
          "See how eggs like this one did"
        </button>
      } else {
        <p class="note">"Its curve goes off the top of the chart, where no box can follow it."</p>
      }
      <Weighings egg={egg}/>
    </article>
  </dialog.Sheet>
}

view Facts(egg: Egg) {
  <dl>
    <dt>"Hen"</dt><dd>{egg.pen.hen}</dd>
    <dt>"Cock"</dt><dd>{egg.pen.cock}</dd>
    <dt>"Breeding pen"</dt><dd>"{egg.pen.number}"</dd>
    <dt>"Stored for"</dt><dd>{egg.stored_days.with_noun("day", "days")}</dd>
    <dt>"Set in"</dt><dd>"Week {egg.week_set}, tray {egg.tray.label()}"</dd>
    <dt>"Weight when set"</dt><dd>"{egg.grams_at_set().with_commas()} g"</dd>
    <dt>"Weight on day {egg.age()}"</dt><dd>"{egg.latest_grams().with_commas()} g"</dd>
  </dl>
}

data Weighing { day: Int, grams: Int, lost: Int }

Weighing is fields.Fields

fn weighings_of(egg: Egg) -> List<Weighing> {
  var rows = List<Weighing>()
  for day, weight in egg.weights {
    if weight is some(grams) { rows.push(Weighing { day, grams, lost: egg.curve[day] }) }
  }

  rows
}

view Weighings(egg: Egg) {
  // One page has room for a weighing on every day.
  var query = Query { page_size: 50 }
  live rows = weighings_of(egg)
  live columns = [column("day", "Day"), column("grams", "Weight"), column("lost", "Lost")]
  live table =
    data_table.table(@rows, row => "{row.day}", @columns, @query, on.query: @query = value)

  <h3>{@rows.size.with_noun("weighing", "weighings")}</h3>
  <data_table.Table table={@table} label="Weighings" cards={false}>
    view cell(row, field) {
      match field {
        "grams" => "{row.grams.with_commas()} g"
        "lost" => "{words.percent(row.lost)}"
        else => "{row.day}"
      }
    }
  </data_table.Table>
}
