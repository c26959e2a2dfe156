// The main chart, with a curve for each egg.
import icons { Icon }
import ../address
import ../board
import ../hatchery
import ../rules/corridor { Corridor }
import ../rules/egg { Egg }
import ../rules/example_boxes { Example }
import ../rules/scale
import ../rules/selection { Selection }
import ../rules/words
import ../spotted
import ./brush { Brush }
import ./filters { Filters }
import ./plot { Axes, CorridorEdges, CorridorKey, Layer, Trace }

pub view CurvesPanel() {
  <section id="curves" class="panel" aria-label="Weight lost">
    <header>
      <h2>"Weight lost since setting"</h2>
      if hatchery.corridor is some(corridor) { <Examples corridor={corridor}/> }
      <Tools/>
    </header>
    <Axes class="chart">
      <Layer><AllCurves/></Layer>
      <Layer><SelectedCurves/></Layer>
      <Layer><CorridorEdges/></Layer>
      if board.lit.first_where(egg => spotted.hovered == egg.id) is some(egg) {
        <Hovered egg={egg}/>
      } else if board.boxes.is_empty() {
        <Hint/>
      }
      <Brush/>
    </Axes>
    <footer>
      <Filters/>
      if hatchery.corridor is not none {
        <p class="note key"><CorridorKey/>"The corridor that hatched eggs followed"</p>
      }
    </footer>
  </section>
}

view Examples(corridor: Corridor) {
  <div class="examples" role="group" aria-label="Examples">
    <span class="note">"Try"</span>
    for example in Example.all {
      shown = Selection { boxes: example.boxes(corridor) }
      <button
        class="plain example"
        aria-pressed={board.boxes == shown.boxes}
        on.click={board.start_over_with(shown)}
      >
        {example.label}
      </button>
    }
  </div>
}

view Tools() {
  <div class="tools">
    <Tool label="Undo" disabled={not board.can_undo} on.click={board.undo_change()}>
      <Icon name={icons.undo_2}/>
    </Tool>
    <Tool label="Redo" disabled={not board.can_redo} on.click={board.redo_change()}>
      <Icon name={icons.redo_2}/>
    </Tool>
    <Tool label="Copy link" on.click={address.copy_link()}><Icon name={icons.link}/></Tool>
    <button
      class="ghost small"
      disabled={not board.can_clear}
      on.click={board.start_over_with(Selection {})}
    >
      <Icon name={icons.eraser}/>"Clear"
    </button>
  </div>
}

view Tool(label: Str, children: view(), ...button) {
  <button class="ghost small icon" aria-label={label} data-tip={label} ...>children()</button>
}

// The whole season stays faintly in sight behind the selection.
view AllCurves() {
  <path class="faint" d={hatchery.eggs.map(egg => "M{scale.points(egg.curve)}").join("")}/>
}

view SelectedCurves() {
  // The fewer curves there are, the more boldly each is drawn.
  live opacity = (7.0 / F64(board.lit.size + 1).sqrt()).clamp(0.25, 0.9)

  // The newest eggs go underneath, or their short curves would hide the start of all the others.
  <g stroke-opacity={@opacity.to_fixed(1)}>
    for egg in board.lit.reversed() { <Curve egg={egg}/> }
  </g>
}

view Curve(egg: Egg) {
  <polyline class="curve {egg.outcome.name}" data-egg={egg.id} points={scale.points(egg.curve)}/>
}

view Hovered(egg: Egg) {
  <Layer><Trace egg={egg}/></Layer>
  <p class="caption hovered {egg.outcome.name}">
    <b><span class="swatch"></span>" Egg {egg.id} · {egg.outcome.label}"</b>
    <span>"{egg.pen.parents()} · tray {egg.tray.label()}"</span>
    <span>"{words.percent(egg.latest_loss())} by day {egg.age()} · click for more"</span>
  </p>
}

view Hint() {
  <p class="caption hint">
    <b>"Drag across the curves to draw a box."</b>
    <span>"Each line is an egg. A box keeps those that stay inside it on all of its days."</span>
  </p>
}
