// A dashboard for an ostrich hatchery.
import icons { Icon }
import widgets/shortcuts { Command }
import widgets/toasts
import widgets/tooltips
import ./board
import ./hatchery
import ./listing { EggList }
import ./loading
import ./rules/words
import ./spotted
import ./views/brush
import ./views/curves { CurvesPanel }
import ./views/egg_details { EggDetails }
import ./views/findings { CorridorPanel }
import ./views/lists { Lists }
import ./views/load_dialog { LoadDialog }
import ./views/marks { FigureKey }
import ./views/outcomes { OutcomesPanel }
import ./views/pens { PensPanel }
import ./views/remove_button
import ./views/storage_time { StoragePanel }
import ./views/trays { TraysPanel }

type Shortcut = cancel | undo | redo

const commands = [
  Command { id: Shortcut.cancel, label: "Cancel the drag", keys: "escape" },
  Command { id: Shortcut.undo, label: "Undo", keys: "mod+z" },
  Command { id: Shortcut.redo, label: "Redo", keys: "mod+shift+z" },
]

// Each shortcut ends a drag, whose box might not be there afterward.
fn run(shortcut: Shortcut) {
  brush.cancel()
  if shortcut == :undo { board.undo_change() }
  if shortcut == :redo { board.redo_change() }
}

view Page() {
  var listener = shortcuts.Listener()
  var shown_list = EggList.off_course

  fn show_warnings() {
    @shown_list = :off_course
    Window.scroll_to("lists")
  }

  // The second half of a double click on a Remove button can land anywhere, so it's caught here.
  <main
    on.keydown={if @listener.press(event, commands) is some(shortcut) { run(shortcut) }}
    on.mousedown={remove_button.ignore_rest_of_double_click(event)}
  >
    <header class="masthead">
      <img src="/egg.svg" alt="" width="40" height="40"/>
      <h1>"Eggs That Stay on Course"</h1>
      <p>
        "An ostrich egg has to lose about 14% of its weight as water. Too much or too little harms "
        "the chick. "
        if hatchery.file_name is some(name) {
          "These records are from "<b>{name}</b>"."
        } else {
          "This season is made up."
        }
      </p>
      if hatchery.file_name is not none {
        <button class="ghost" on.click={loading.go_back()}>"Back to the made-up season"</button>
      }
      <button id="load" on.click={loading.open()}>
        <Icon name={icons.upload}/>"Load my records"
      </button>
      <button class="warnings" on.click={show_warnings()}>
        <Icon name={icons.triangle_alert}/>
        if hatchery.corridor is none {
          "Too few chicks for warnings"
        } else {
          "{words.eggs(hatchery.warnings.size)} heading off course"
        }
      </button>
    </header>
    if loading.trouble is some(trouble) {
      <p class="alert warning" role="alert">{trouble.message}</p>
    }
    if not loading.ignored.is_empty() {
      <p id="ignored" class="alert" role="status">
        "Ignored {loading.ignored.size.with_noun("column", "columns")}: {loading.ignored.join(", ")}."
      </p>
    }
    <div class="top">
      <CurvesPanel/>
      <OutcomesPanel/>
    </div>
    <div class="linked">
      <PensPanel/>
      <StoragePanel/>
      <TraysPanel/>
    </div>
    <FigureKey/>
    <div class="bottom">
      <CorridorPanel/>
      <Lists shown={edit @shown_list}/>
    </div>
    if spotted.opened is some(id) { <EggDetails egg={hatchery.egg_with_id(id)}/> }
    if loading.is_open { <LoadDialog/> }
    <tooltips.Tooltips/>
    <toasts.ToastList/>
  </main>
}
