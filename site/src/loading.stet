// Changes the season, to the farmer's own records or back to the made-up one.
import storage
import ./address
import ./board
import ./hatchery
import ./keeping { Loaded }
import ./listing
import ./rules/fault { Refusal }
import ./rules/grid
import ./rules/records
import ./spotted
import ./views/brush

pub type Failure = unreadable | refused(Refusal)

pub var is_open = false

// The name of the last file that was chosen, if it didn't load, and the reason.
pub var failure: (Text, Failure)? = none

// The columns that were ignored in the file that has just loaded.
pub var ignored = List<Text>()

pub table Trouble | message: Str {
  not_kept        | "This browser couldn’t keep your records, so they’ll be gone after a reload."
  not_read        | "The records that this browser kept couldn’t be read. Load your file again."
}

pub var trouble: Trouble? = none

task check_kept_records {
  if hatchery.file_name is none and keeping.has_records() { @trouble = :not_read }
}

// Every tab shows the records that a reload would.
live other_tabs = storage.watch(keeping.key, on.outside_change: change_season(keeping.recall()))

pub fn open() { (@is_open, @failure) = (true, none) }

pub fn close() {
  load.stop()
  @is_open = false
}

pub action load(file: File) {
  restart if running

  file_name = Files.name(file)
  @failure = none
  bytes = await Files.read_bytes(file)
  text = if bytes is some(read) { grid.text_of(read) } else { none }
  found = records.read(text else return fail_with(file_name, :unreadable)) catch refusal {
    return fail_with(file_name, :refused(refusal))
  }

  loaded = Loaded { file_name, eggs: found.eggs }
  is_kept = keeping.keep(loaded)
  change_season(loaded)
  if not is_kept { @trouble = :not_kept }
  (@is_open, @ignored) = (false, found.ignored)
}

fn fail_with(file_name: Str, reason: Failure) { @failure = (file_name, reason) }

// The button that calls this goes away, so the focus moves to its neighbor.
pub fn go_back() {
  keeping.forget()
  change_season(none)
  Window.focus("load")
}

// Nothing that was chosen among one season's eggs carries over to another's.
fn change_season(take next: Loaded?) {
  (@ignored, @trouble) = ([], none)
  hatchery.show(next)
  brush.cancel()
  spotted.hover(none)
  spotted.close()
  board.forget_all()
  address.write_address()
  listing.start_over()
}
