// The season that the page shows, and what follows from it whatever is selected.
import ./rules/corridor { Corridor }
import ./rules/egg { Egg }
import ./rules/forecast { Warning }
import ./rules/roster
import ./rules/season
import ./rules/tally { Tally }

const seed = 1

pub live eggs = season.make(seed)
pub live corridor = Corridor.find(@eggs)
pub live pens = roster.pens(@eggs)
pub live trays = roster.trays(@eggs)
pub live tally = Tally.of(@eggs)

pub live warnings: List<Warning> = if @corridor is some(corridor) {
  forecast.warnings(@eggs, corridor)
} else {
  []
}

// Eggs are numbered from 1, in the order that they were set.
pub fn egg_with_id(id: Int) -> Egg { @eggs[id - 1] }
