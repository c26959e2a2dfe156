// The bars and figures that the linked charts share.
import ../hatchery
import ../rules/egg { Outcome }
import ../rules/scale
import ../rules/tally { Rate, Tally, enough_eggs }
import ../rules/words

// A bar with a piece for each outcome. One of `longest` eggs would fill it.
pub view Stack(tally: Tally, longest: Int, is_upright: Bool = false) {
  <span class="bar" class.upright={is_upright} role="img" aria-label={words.outcomes(tally)}>
    for outcome in Outcome.all {
      <span
        class={outcome.name}
        style.flex-basis="{scale.length(tally.count(outcome), longest)}%"
      ></span>
    }
  </span>
}

pub view HatchRate(tally: Tally) {
  <span class="hatch-rate">
    <span class="sr-only">"Hatch rate "</span>
    <Figure rate={tally.hatch_rate()} usual={hatchery.tally.hatch_rate()}/>
  </span>
}

pub view Fertility(tally: Tally) {
  <span class="fertility">
    <span class="sr-only">"Fertility "</span>
    <Figure rate={tally.fertility()} usual={hatchery.tally.fertility()}/>
  </span>
}

view Figure(rate: Rate?, usual: Rate?) {
  live is_low = rate is some(own) and usual is some(season) and own.is_well_below(season)

  <b class.low={@is_low} class.shaky={(rate?.whole else 0) < enough_eggs}>{words.rate(rate)}</b>
}

pub view FigureKey() {
  <p class="note">
    "Press a pen, a storage time, an incubator or a tray to narrow the selection. A rate is "
    <b class="low">"marked"</b>
    " if it’s 15 points or more below the season’s, and "
    <b class="shaky">"faint"</b>
    " if it comes from fewer than {enough_eggs} eggs."
  </p>
}
