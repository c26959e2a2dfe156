// Lists the boxes and picks in force, so that each can be typed exactly or taken away.
import icons { Icon }
import ../board
import ../hatchery
import ../rules/gesture { Edge }
import ../rules/timebox { Timebox }
import ./remove_button { RemoveButton }

fn add_box() {
  board.set_box(board.boxes.size, gesture.next_box(hatchery.corridor, board.boxes))
}

pub view Filters() {
  <div class="filters" role="group" aria-label="Boxes and picks" tabindex="-1">
    for index, box in board.boxes key index { <BoxFields index={index} box={box}/> }
    if hatchery.pens.first_where(pen => board.picks.pen == pen.number) is some(pen) {
      <Pick label="Pen {pen.number}, {pen.parents()}" on.remove={board.toggle_pen(pen.number)}/>
    }
    if board.picks.wait is some(wait) {
      <Pick label="Stored {wait.label} days" on.remove={board.toggle_wait(wait)}/>
    }
    if board.picks.place is some(place) {
      <Pick label={place.label()} on.remove={board.toggle_place(place)}/>
    }
    <button class="ghost small" on.click={add_box()}><Icon name={icons.plus}/>"Add a box"</button>
  </div>
}

view BoxFields(index: Size, box: Timebox) {
  live name = "box {index + 1}"

  fn set(edge: Edge, number: F64) { board.set_box(index, gesture.typed(box, edge, number)) }

  <div class="filter">
    <b>"{index + 1}"</b>
    "Days"
    <DayField label="First day of {@name}" day={box.first_day} on.set={set(:first_day, value)}/>
    "–"
    <DayField label="Last day of {@name}" day={box.last_day} on.set={set(:last_day, value)}/>
    "lost"
    <LossField label="Least loss in {@name}" loss={box.low} on.set={set(:low, value)}/>
    "–"
    <LossField label="Most loss in {@name}" loss={box.high} on.set={set(:high, value)}/>
    "%"
    <RemoveButton label={@name} on.remove={board.remove_box(index)}/>
  </div>
}

view DayField(label: Str, day: Int, on.set: F64) {
  <input type="number" aria-label={label} value={F64(day)} on.change={on.set(value)}/>
}

view LossField(label: Str, loss: Int, on.set: F64) {
  <input
    type="number"
    class="loss"
    step="0.1"
    aria-label={label}
    value={F64(loss) / 100.0}
    on.change={on.set(value)}
  />
}

view Pick(label: Str, on.remove) {
  <div class="filter picked">{label}<RemoveButton label={label} on.remove={on.remove()}/></div>
}
