// The surface on top of the curves, where boxes are drawn, moved and resized.
import browser
import ../board
import ../rules/egg { final_day }
import ../rules/gesture { Grip, Handle, Point }
import ../rules/pointing
import ../rules/scale { across, top_loss, up }
import ../rules/selection { Selection }
import ../rules/timebox { Timebox, loss_step }
import ../rules/words
import ../spotted

// A press that moves fewer pixels than this is a click, and changes no box.
const mouse_drag_threshold = 4.0

// A finger or a pen slips as it taps, and Chromium still calls that a tap at 15 pixels.
const touch_drag_threshold = 16.0

// How many pixels from a curve the pointer can be, and still be on it.
const curve_reach = 8.0

// A pointer that's down. `index` is that of the box that it would change.
data Hold {
  pointer: Int,
  index: Size,
  began_with: Selection,
  grip: Grip,
  x: F64,
  y: F64,
  from: Point,
  is_on_curves: Bool,
  is_drag: Bool,
}

// The stages of a press, in order.
type Press =
  | idle
  // A box or a handle hears the press just before the surface does.
  | gripped(index: Size, grip: Grip)
  | held(Hold)
  // It was let go on an egg, which opens when the click comes. A tap's click goes to whatever is
  // under the finger by then, so it would press a button in an egg that had opened sooner.
  | released_on(egg_id: Int)

var press = Press.idle

fn point_of(event: PointerEvent) -> Point { Point.at(event.x, event.y, event.width, event.height) }

fn egg_at(point: Point, chart_height: F64) -> Int? {
  pointing.nearest(board.lit, point, curve_reach / chart_height * F64(top_loss))
}

// The browser gives a touch to a box that's only near it. That helps a drag, but not a tap.
fn misses_every_box(event: PointerEvent) -> Bool {
  document.element_from_point(event.client_x, event.client_y)?.id == "brush"
}

fn hold_of(event: PointerEvent) -> Hold? {
  if @press is :held(hold) and hold.pointer == event.id { hold } else { none }
}

// A second finger is ignored while the first is down.
fn can_begin(event: PointerEvent) -> Bool {
  event.button == 0 and (@press is not :held(_) or hold_of(event) is not none)
}

// A handle hears the press before its box does, and keeps it.
fn take_grip(event: PointerEvent, index: Size, grip: Grip) {
  if can_begin(event) and @press is not :gripped(_, _) { @press = :gripped(index, grip) }
}

fn begin(event: PointerEvent) {
  if not can_begin(event) { return }
  (index, grip) = match @press {
    :gripped(own_index, own_grip) => (own_index, own_grip)
    else => (board.boxes.size, Grip.new_box)
  }

  @press = :held(Hold {
    pointer: event.id,
    index,
    began_with: board.chosen,
    grip,
    x: event.x,
    y: event.y,
    from: point_of(event),
    is_on_curves: grip == :new_box or (event.touch and misses_every_box(event)),
    is_drag: false,
  })
}

fn follow(event: PointerEvent) {
  here = point_of(event)
  if @press is not :held(_) {
    return spotted.hover(if event.target_is_self { egg_at(here, event.height) } else { none })
  }

  hold = hold_of(event) else return

  // A key or another pointer has changed the selection, so the grip may be on a box that's gone.
  if board.chosen != hold.began_with { return cancel() }
  distance = max((event.x - hold.x).abs(), (event.y - hold.y).abs())
  threshold = if event.touch or event.pen { touch_drag_threshold } else { mouse_drag_threshold }
  if not hold.is_drag and distance < threshold { return }
  @press = :held(Hold { ..hold, is_drag: true })
  spotted.hover(none)
  board.show_draft(hold.index, gesture.dragged(hold.grip, hold.from, here))
}

fn finish(event: PointerEvent) {
  hold = hold_of(event) else return
  @press = :idle
  board.keep_draft()
  if hold.is_drag or not hold.is_on_curves { return }
  if egg_at(hold.from, event.height) is some(id) { @press = :released_on(id) }
}

fn open_pressed_egg() {
  if @press is :released_on(id) {
    spotted.open(id)
    @press = :idle
  }
}

// Puts things back as they were before the press.
pub fn cancel() {
  @press = :idle
  board.drop_draft()
}

// Arrows move a box, and with Shift they resize it.
fn press_key(index: Size, box: Timebox, event: KeyEvent) {
  if @press is :held(_) or event.alt or event.ctrl or event.meta { return }
  (days, loss) = match event.key {
    "ArrowLeft" => (-1, 0)
    "ArrowRight" => (1, 0)
    "ArrowDown" => (0, -loss_step)
    "ArrowUp" => (0, loss_step)
    "Delete" | "Backspace" => return board.remove_box(index)
    else => return
  }

  event.prevent_default()
  board.set_box(
    index,
    if event.shift { gesture.stretched(box, days, loss) } else { gesture.moved(box, days, loss) },
  )
}

pub view Brush() {
  // The curves aren't a control, since the keyboard opens an egg from the lists.
  <div role="presentation" on.click={open_pressed_egg()}>
    <div
      id="brush"
      class="brush"
      role="group"
      aria-label="Boxes over the curves"
      tabindex="-1"
      on.pointerdown={begin(event)}
      on.pointermove={follow(event)}
      on.pointerup={finish(event)}
      on.contextmenu={cancel()}
      on.pointerleave={spotted.hover(none)}
      on.pointercancel={if hold_of(event) is not none { cancel() }}
    >
      for index, box in board.boxes key index { <Frame index={index} box={box}/> }
    </div>
  </div>
}

view Frame(index: Size, box: Timebox) {
  <div
    class="frame"
    class.on-right={box.first_day > final_day / 2}
    class.at-top={up(box.high) > 90.0}
    role="group"
    aria-label="Box {index + 1}: {words.box(box)}"
    aria-description="Arrow keys move it, Shift and the arrows resize it, and Delete removes it."
    tabindex="0"
    style.left="{across(box.first_day)}%"
    style.width="{across(box.last_day - box.first_day)}%"
    style.bottom="{up(box.low)}%"
    style.height="{up(box.high - box.low)}%"
    on.pointerdown={take_grip(event, index, :whole(box))}
    on.keydown={press_key(index, box, event)}
  >
    <span class="tag"><b>"{index + 1}"</b> <span>{words.box(box)}</span></span>
    for handle in Handle.all {
      <span
        class="handle {handle.name}"
        on.pointerdown={take_grip(event, index, :handle(box, handle))}
      ></span>
    }
  </div>
}
