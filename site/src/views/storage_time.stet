// How long the selected eggs were stored before they were set.
import ../board
import ../rules/breakdown
import ../rules/egg { Wait }
import ../rules/words
import ./marks { HatchRate, Stack }

pub view StoragePanel() {
  live tallies = breakdown.by_wait(board.with_any_wait)
  live longest = @tallies.map(tally => tally.set).max() else 0

  <section class="panel" aria-label="Days in storage">
    <h2>"Days in storage"</h2>
    <div class="choices waits">
      <div class="headings note" aria-hidden="true">
        <span>"Days"</span><span>"Eggs"</span><span>"Hatch"</span>
      </div>
      for wait in Wait.all {
        tally = @tallies[Int(wait)]
        <button
          class="plain pick wait"
          data-wait={wait.name}
          data-tip={words.outcomes(tally)}
          aria-pressed={board.picks.wait == wait}
          on.click={board.toggle_wait(wait)}
        >
          <Stack tally={tally} longest={@longest} is_upright={true}/>
          <b class="days">{wait.label}<span class="sr-only">" days"</span></b>
          <span class="count">"{tally.set}"</span>
          <HatchRate tally={tally}/>
        </button>
      }
    </div>
  </section>
}
