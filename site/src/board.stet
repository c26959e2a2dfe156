// What the farmer has selected, and the eggs that this leaves.
import extra/undo
import ./hatchery
import ./rules/egg { Outcome, PenNumber, Wait }
import ./rules/selection { Picks, Place, Selection }
import ./rules/timebox { Timebox }

// A box that's being dragged. Its index is past the last box's if it's a new one.
data Draft { index: Size, box: Timebox }

pub var chosen = Selection {}
var history = undo.History<Selection>.new()

// The page follows a draft as it moves, but nothing is chosen until it's dropped.
var draft: Draft? = none

// If there's one, only this outcome's curves are in color. It changes no figure, since choosing
// eggs by how they ended would make every hatch rate 0% or 100%.
pub var spotlight: Outcome? = none

pub live boxes = if @draft is some(draft) {
  with_draft(@chosen.boxes, draft)
} else {
  @chosen.boxes
}

pub live picks = @chosen.picks
pub live boxed = selection.inside(hatchery.eggs, @boxes)
pub live selected = selection.picked(@boxed, @picks)
pub live lit = @selected.filter(egg => @spotlight is none or @spotlight == egg.outcome)

// Each linked chart ignores its own pick, so that the picked row can be compared with the others.
pub live in_any_pen = selection.picked(@boxed, Picks { ..@picks, pen: none })
pub live with_any_wait = selection.picked(@boxed, Picks { ..@picks, wait: none })
pub live in_any_place = selection.picked(@boxed, Picks { ..@picks, place: none })

pub live can_clear = @chosen != Selection {} or @spotlight is not none
pub live can_undo = @history.can_undo()
pub live can_redo = @history.can_redo()

fn with_draft(take others: List<Timebox>, held: Draft) -> List<Timebox> {
  if held.index < others.size { others[held.index] = held.box } else { others.push(held.box) }
  others
}

// The selection that the page opens with is no step for Undo.
pub fn begin_with(first: Selection) { @chosen = first }

pub fn forget_all() {
  (@chosen, @draft, @spotlight) = (Selection {}, none, none)
  @history.clear()
}

// Every change is one step for Undo.
fn choose(next: Selection) {
  @draft = none
  if next != @chosen { @history.record(replace(edit @chosen, next)) }
}

pub fn show_draft(index: Size, box: Timebox) { @draft = Draft { index, box } }

pub fn drop_draft() { @draft = none }

pub fn keep_draft() { choose(Selection { ..@chosen, boxes: @boxes }) }

pub fn set_box(index: Size, box: Timebox) {
  choose(Selection { ..@chosen, boxes: with_draft(@chosen.boxes, Draft { index, box }) })
}

pub fn remove_box(index: Size) {
  var next = copy @chosen
  if index < next.boxes.size { _ = next.boxes.remove(index) }
  choose(next)
}

// Choosing the same thing again unchooses it.
fn toggled<T: Equal + Copy>(current: T?, pressed: T) -> T? {
  if current == some(pressed) { none } else { some(pressed) }
}

fn set_picks(next: Picks) { choose(Selection { ..@chosen, picks: next }) }

pub fn toggle_pen(pen: PenNumber) { set_picks(Picks { ..@picks, pen: toggled(@picks.pen, pen) }) }

pub fn toggle_wait(wait: Wait) {
  set_picks(Picks { ..@picks, wait: toggled(@picks.wait, wait) })
}

pub fn toggle_place(place: Place) {
  set_picks(Picks { ..@picks, place: toggled(@picks.place, place) })
}

pub fn toggle_spotlight(outcome: Outcome) { @spotlight = toggled(@spotlight, outcome) }

pub fn start_over_with(next: Selection) {
  @spotlight = none
  choose(next)
}

pub fn undo_change() {
  @draft = none
  @history.undo(edit @chosen)
}

pub fn redo_change() {
  @draft = none
  @history.redo(edit @chosen)
}
