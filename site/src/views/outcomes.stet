// What became of the selected eggs. Its rows are also the key to the page's colors.
import ../board
import ../hatchery
import ../rules/egg { Outcome, final_day }
import ../rules/scale
import ../rules/selection
import ../rules/tally { Rate, Tally }
import ../rules/words

pub view OutcomesPanel() {
  live tally = Tally.of(board.selected)

  <section class="panel outcomes" aria-label="Outcomes">
    <h2 id="selected-count" aria-live="polite">
      <b>{@tally.set.with_commas()}</b>
      " of {words.eggs(hatchery.eggs.size)} selected"
    </h2>
    <div class="rates">
      <Headline
        id="hatch-rate"
        label="Hatch rate"
        rate={@tally.hatch_rate()}
        season={hatchery.tally.hatch_rate()}
        among="fertile"
      />
      <Headline
        id="fertility"
        label="Fertility"
        rate={@tally.fertility()}
        season={hatchery.tally.fertility()}
        among="finished"
      />
    </div>
    <div>
      <h3>"Fertile " <small>"· the hatch rate counts only these"</small></h3>
      for outcome in [Outcome.hatched, Outcome.died_late, Outcome.died_early] {
        <OutcomeRow outcome={outcome} tally={@tally}/>
      }
      <h3>"Not in the hatch rate"</h3>
      <OutcomeRow outcome={:infertile} tally={@tally}/>
      <OutcomeRow outcome={:incubating} tally={@tally}/>
      <p class="total"><span>"Eggs set"</span><b>{@tally.set.with_commas()}</b></p>
    </div>
    <Remark/>
  </section>
}

view Headline(label: Str, rate: Rate?, season: Rate?, among: Str, ...div) {
  <div class="headline" ...>
    <span>{label}</span>
    <b>{words.rate(rate)}</b>
    <small>
      if rate is some(share) { "{share.part} of {share.whole} {among}" } else { "no {among} eggs" }
    </small>
    <small>"Whole season {words.rate(season)}"</small>
  </div>
}

view OutcomeRow(outcome: Outcome, tally: Tally) {
  <button
    class="plain pick outcome {outcome.name}"
    aria-pressed={board.spotlight == outcome}
    on.click={board.toggle_spotlight(outcome)}
  >
    <span class="swatch"></span>
    <span>{outcome.label}</span>
    <span class="track">
      <span style.width="{scale.length(tally.count(outcome), tally.set)}%"></span>
    </span>
    <b>"{tally.count(outcome)}"</b>
  </button>
}

// Explains a selection that's smaller than the farmer might expect.
view Remark() {
  live picked = selection.picked(hatchery.eggs, board.picks)
  live too_young = selection.count_too_young(@picked, board.boxes)
  live stopped_short = selection.count_stopped_short(@picked, board.boxes)
  live can_stop_short =
    hatchery.eggs.any(egg => egg.outcome != :incubating and egg.age() < final_day)

  <div class="note remark" class.roomy={@can_stop_short}>
    if selection.unreached_day(hatchery.eggs, board.boxes) is some(day) {
      <p>"No egg was weighed as late as day {day} this season, so try a box that ends sooner."</p>
    } else if board.boxed.is_empty() {
      <p>
        "No curve stays inside for all those days. Curves climb, so try a taller or narrower box."
      </p>
    } else if board.selected.is_empty() {
      <p>"No egg matches all of that. Let go of a pen, a storage time or a tray."</p>
    } else if board.spotlight is some(outcome) {
      <p>
        "Only the “{outcome.label}” curves are in color. The figures still count every selected egg."
      </p>
    } else if @too_young == 0 and @stopped_short == 0 {
      <p>"Press an outcome to see just its curves."</p>
    }
    if @too_young > 0 {
      <p>
        "Left out: {words.eggs(@too_young)} still incubating, too young to have passed every box."
      </p>
    }
    if @stopped_short > 0 {
      <p>
        "Left out: {@stopped_short.with_noun("finished egg", "finished eggs")} whose weighings stop "
        "before a box ends."
      </p>
    }
  </div>
}
