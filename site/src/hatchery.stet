// The season that the page shows, and what follows from it whatever is selected.
import ./keeping { Loaded }
import ./rules/corridor { Corridor }
import ./rules/egg { Egg }
import ./rules/roster
import ./rules/season
import ./rules/tally { Tally }
import ./rules/warning { Warning }

// The season is the made-up one unless the farmer has loaded their own.
var loaded = keeping.recall()

pub live file_name = @loaded?.file_name
pub live eggs = if @loaded is some(own) { own.eggs } else { season.made_up() }
pub live corridor = Corridor.find(@eggs)
pub live pens = roster.pens(@eggs)
pub live trays = roster.trays(@eggs)
pub live tally = Tally.of(@eggs)

pub live warnings: List<Warning> = if @corridor is some(corridor) {
  warning.warnings(@eggs, corridor)
} else {
  []
}

live places = Map.of(List.filled_by(@eggs.size, place => place), place => (@eggs[place].id, place))

pub fn egg_with_id(id: Int) -> Egg {
  @eggs[@places.get(id) else panic("the season has no such egg")]
}

pub fn show(take next: Loaded?) { @loaded = next }
