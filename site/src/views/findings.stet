// What the whole season says about the corridor, and about the warnings that come from it.
import ../hatchery
import ../rules/corridor { Corridor, Side }
import ../rules/egg { Egg, final_day }
import ../rules/ending { carried_from }
import ../rules/loss_columns { place_of }
import ../rules/replay { replay }
import ../rules/tally { Tally, enough_eggs }
import ../rules/words

const replay_day = 21

pub view CorridorPanel() {
  <section class="panel" aria-label="The corridor">
    <h2>"The corridor"</h2>
    <p id="corridor-summary">
      if hatchery.corridor is some(corridor) {
        last_band = corridor.on(final_day)
        "On each day it holds the middle nine tenths of the {corridor.chick_count} eggs that "
        "hatched. By day {final_day} it runs from "
        <b>{words.percent(last_band.low)}</b>" to "<b>{words.percent(last_band.high)}</b>"."
      } else {
        {words.no_corridor()}
      }
    </p>
    <div class="parts">
      <div>
        <h3>"Hatch rate by weight lost at day {final_day}"</h3>
        <RateColumns/>
        <Stopped/>
      </div>
      if hatchery.corridor is some(corridor) {
        <div>
          <Endings corridor={corridor}/>
          <Replay corridor={corridor}/>
        </div>
      }
    </div>
  </section>
}

view Stopped() {
  live carried = ending.count_carried(hatchery.eggs)
  live too_soon = ending.count_stopped_too_soon(hatchery.eggs)

  if @carried > 0 {
    <p id="carried" class="note">
      "Carried on to day {final_day}, as a forecast would be: {words.eggs(@carried)} last weighed on "
      "day {carried_from} to {final_day - 1}."
    </p>
  }
  if @too_soon > 0 {
    <p id="too-soon" class="note">
      "{words.eggs(@too_soon)} stopped too soon, before day {carried_from}, to count in the corridor "
      "or the rates by loss at day {final_day}."
    </p>
  }
}

view Endings(corridor: Corridor) {
  <dl id="endings">
    for side in Side.all {
      <Finding label="Ended {side.name}" eggs={corridor.ended(side, hatchery.eggs)}/>
    }
  </dl>
}

view Replay(corridor: Corridor) {
  live replayed = replay(hatchery.eggs, corridor, replay_day)

  <h3>"Is a warning worth heeding?"</h3>
  <p class="note">
    "This is how the season’s finished eggs hatched, by whether they would have been listed as "
    "heading off course on their day {replay_day}. The corridor came from the same eggs, which "
    "flatters it a little."
  </p>
  <dl id="replay">
    <Finding label="Listed" eggs={@replayed.0}/>
    <Finding label="Not listed" eggs={@replayed.1}/>
  </dl>
}

view RateColumns() {
  live columns = loss_columns.columns_of(hatchery.eggs)

  <div class="rate-columns">
    if hatchery.corridor?.on(final_day) is some(last_band) {
      <div
        class="shade"
        style.left="{place_of(last_band.low)}%"
        style.right="{100.0 - place_of(last_band.high)}%"
      ></div>
    }
    for i, column in @columns key i {
      tally = column.tally
      rate = tally.hatch_rate()
      tip = "{column.range}: {tally.hatched} of {tally.fertile()} hatched"
      <div
        class="column"
        class.shaky={tally.fertile() < enough_eggs}
        role="img"
        tabindex="0"
        aria-label={tip}
        data-tip={tip}
      >
        <b>{words.rate(rate)}</b>
        <span style.height="{rate?.percent() else 0}%"></span>
        <small>{column.label}</small>
      </div>
    }
  </div>
}

view Finding(label: Str, eggs: [Egg]) {
  live tally = Tally.of(eggs)

  <div>
    <dt>{label}</dt>
    <dd><b>{words.rate(@tally.hatch_rate())}</b></dd>
    <dd class="note">"{@tally.hatched} of {@tally.fertile()} fertile"</dd>
  </div>
}
