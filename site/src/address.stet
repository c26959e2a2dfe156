// Keeps the selection in the page's address, so that it outlasts a reload and can be shared.
import browser
import router
import widgets/toasts
import ./board
import ./hatchery
import ./rules/link
import ./rules/selection { Selection }

task open_link {
  if selection_in_address() is some(linked) {
    board.begin_with(linked)
  } else {
    toasts.show("That link couldn’t be read, so every egg is selected.", kind: :warning)
  }
}

task follow_selection {
  restart on board.chosen

  catch_up()
}

action catch_up() {
  skip if running

  // A damaged link selects every egg, so it stays there to be mended until something else is
  // chosen.
  while (selection_in_address() else Selection {}) != board.chosen {
    write_address()

    // A held arrow key makes changes faster than some browsers let an address change.
    await sleep(300ms)
  }
}

fn word_in_address() -> Text { router.query("show") else "" }

fn selection_in_address() -> Selection? { link.read_for(hatchery.eggs, word_in_address()) }

pub fn write_address() {
  word = link.write(board.chosen)
  if word != word_in_address() { router.replace("?show={word}") }
}

pub action copy_link() {
  skip if running

  write_address()
  if await Clipboard.write(window.location.href) {
    toasts.show("Copied a link to this selection.", kind: :success)
  } else {
    toasts.show("The browser wouldn’t copy it. The link is in the address bar.", kind: :warning)
  }
}
