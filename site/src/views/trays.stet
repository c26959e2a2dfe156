// The incubators, drawn as cabinets of trays, with every egg in its place.
import icons { Icon }
import ../board
import ../hatchery
import ../rules/air
import ../rules/breakdown
import ../rules/corridor { Corridor }
import ../rules/egg { Incubator, Tray }
import ../rules/selection { Place }
import ../rules/tally { Tally }
import ../rules/tray_layout
import ../rules/words
import ./marks { HatchRate }

live incubator_tallies = breakdown.by_incubator(board.in_any_place)
live tray_tallies = breakdown.by_tray(board.in_any_place)
live counted_ids = Set.of(board.in_any_place.map(egg => egg.id))

live warned_ids = Set.of(hatchery.warnings.map(warning => warning.egg.id))

pub view TraysPanel() {
  <section class="panel" aria-label="Incubator trays">
    <header>
      <h2>"Incubator trays"</h2>
      <p class="note">
        "Eggs are in order of week. Rates are chicks per fertile egg."
        if not hatchery.warnings.is_empty() { " Ringed eggs are heading off course." }
      </p>
    </header>
    <div class="cabinets">
      for incubator in Incubator.all {
        trays = hatchery.trays.filter(tray => tray.incubator == incubator)
        if not trays.is_empty() { <Cabinet incubator={incubator} trays={trays}/> }
      }
    </div>
  </section>
}

view Cabinet(incubator: Incubator, trays: [Tray]) {
  live tally = @incubator_tallies[Int(incubator)]

  <div class="cabinet">
    <button
      class="plain pick incubator"
      data-incubator={incubator.name}
      data-tip={words.outcomes(@tally)}
      aria-pressed={board.picks.place == Place.incubator(incubator)}
      on.click={board.toggle_place(:incubator(incubator))}
    >
      <b>"Incubator {incubator.letter}"</b>
      <Score tally={@tally}/>
    </button>
    if hatchery.corridor is some(corridor) { <AirCost incubator={incubator} corridor={corridor}/> }
    for tray in trays key tray.shelf { <TrayRow tray={tray}/> }
  </div>
}

// This is about the whole season, so it reads nothing from the board.
view AirCost(incubator: Incubator, corridor: Corridor) {
  live cost = air.cost(hatchery.eggs, corridor, incubator)

  <p class="note air">
    "Lost this season: "
    <span>"{@cost.too_dry.with_commas()} too dry,"</span>
    " "
    <span>"{@cost.too_damp.with_commas()} too damp"</span>
    if @cost.verdict() is some(verdict) { ". "<b>{verdict.label}</b> }
  </p>
}

view TrayRow(tray: Tray) {
  live tally = @tray_tallies[breakdown.row_of_tray(tray)]
  live is_passed_over = board.picks.place is some(place) and not place.covers(tray)
  live off_course = hatchery.warnings.count(warning => warning.egg.tray == tray)

  <button
    class="plain pick tray"
    class.passed-over={@is_passed_over}
    data-tray={tray.label()}
    data-tip={words.outcomes(@tally)}
    aria-pressed={board.picks.place == Place.tray(tray)}
    on.click={board.toggle_place(:tray(tray))}
  >
    <span class="name">
      <span class="note">{tray.label()}</span>
      if @off_course > 0 {
        <span class="alarm">
          <Icon name={icons.triangle_alert}/>"{@off_course}"
          <span class="sr-only">" heading off course"</span>
        </span>
      }
    </span>
    <TrayEggs tray={tray}/>
    <Score tally={@tally}/>
  </button>
}

view Score(tally: Tally) {
  <span class="score">
    <HatchRate tally={tally}/>
    <small>"{tally.hatched}/{tally.fertile()}"</small>
  </span>
}

// Each egg has a cell that's 10 units wide and 8 high.
view TrayEggs(tray: Tray) {
  live layout = tray_layout.lay_out(hatchery.eggs.filter(egg => egg.tray == tray))

  <svg
    class="eggs"
    viewBox="0 0 {10 * @layout.columns} {8 * @layout.rows}"
    style.max-height="{13 * @layout.rows}px"
    aria-hidden="true"
  >
    for spot in @layout.spots key spot.egg.id {
      <ellipse
        class={spot.egg.outcome.name}
        class.counted={@counted_ids.has(spot.egg.id)}
        class.off-course={@warned_ids.has(spot.egg.id)}
        cx={10 * spot.column + 5}
        cy={8 * spot.row + 4}
        rx="4.2"
        ry="3.2"
      />
    }
  </svg>
}
