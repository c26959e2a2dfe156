// The selected eggs' parents.
import ../board
import ../hatchery
import ../rules/breakdown
import ../rules/words
import ./marks { Fertility, HatchRate, Stack }

pub view PensPanel() {
  live tallies = breakdown.by_pen(board.in_any_pen)
  live longest = @tallies.map(tally => tally.set).max() else 0

  <section class="panel" aria-label="Breeding pens">
    <h2>"Breeding pens"</h2>
    <div class="choices pens">
      <div class="headings note" aria-hidden="true">
        <span>"Hen & cock"</span><span>"Eggs"</span><span>"Fertility"</span><span>"Hatch"</span>
      </div>
      for pen in hatchery.pens {
        tally = @tallies[pen.number - 1]
        <button
          class="plain pick pen"
          data-pen={pen.number}
          data-tip={words.outcomes(tally)}
          aria-pressed={board.picks.pen == pen.number}
          on.click={board.toggle_pen(pen.number)}
        >
          <span class="parents"><small>"{pen.number}"</small>" {pen.parents()}"</span>
          <Stack tally={tally} longest={@longest}/>
          <span class="count">"{tally.set}"</span>
          <Fertility tally={tally}/>
          <HatchRate tally={tally}/>
        </button>
      }
    </div>
  </section>
}
