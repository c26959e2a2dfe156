// The two lists of eggs, under a tab each.
import widgets/tabs
import ../board
import ../hatchery
import ../listing { EggList }
import ./selected_list { SelectedList }
import ./watch_list { WatchList }

pub view Lists(edit shown: EggList) {
  <section id="lists" class="panel" aria-label="Lists of eggs">
    <tabs.Tabs
      id="list"
      aria-label="Lists"
      items={EggList.all}
      selected={@shown}
      on.select={@shown = value}
    >
      view label(list) {
        match list {
          :off_course if hatchery.corridor is none => "Heading off course"
          :off_course => "Heading off course ({hatchery.warnings.size})"
          :selected => "Selected eggs ({board.selected.size.with_commas()})"
        }
      }
    </tabs.Tabs>
    <tabs.Panel id="list" class="list-panel">
      match @shown {
        :off_course => <WatchList/>
        :selected => <SelectedList/>
      }
    </tabs.Panel>
  </section>
}
