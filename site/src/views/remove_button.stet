// The button that takes away a box or a pick. A double click on it does just what one click does.
// The first click takes the button away, so the second lands on whatever has taken its place:
// - That may be this very button, which the next box has taken over. `remove` ignores that click.
// - It may be anything else on the page. Stet drops the click there, but the press would still take
//   the focus or select a word. So the page passes every press to `ignore_rest_of_double_click`.
import icons { Icon }

// Whether the latest run of clicks began on one of these buttons.
var has_just_removed = false

pub fn ignore_rest_of_double_click(event: PointerEvent) {
  if event.click_count <= 1 { @has_just_removed = false }
  if @has_just_removed { event.prevent_default() }
}

pub view RemoveButton(label: Str, on.remove) {
  fn remove(event: PointerEvent) {
    if event.click_count > 1 { return }
    @has_just_removed = true
    on.remove()
  }

  <button class="plain remove" aria-label="Remove {label}" on.click={remove(event)}>
    <Icon name={icons.x}/>
  </button>
}
