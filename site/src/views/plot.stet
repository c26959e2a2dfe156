// The parts that every chart of weight loss is made from.
import ../hatchery
import ../rules/egg { Egg, final_day }
import ../rules/forecast
import ../rules/scale { across, top_loss, up }

// Draws the axes. Its children are laid over each other, in the space between those.
pub view Axes(children: view(), ...div) {
  <div class="axes" ...>
    <div class="field">
      for loss in 0..=top_loss by 400 {
        <div class="level" style.bottom="{up(loss)}%" aria-hidden="true">
          <span>"{loss / 100}%"</span>
        </div>
      }
      for day in 0..=final_day by 5 {
        <span class="day" style.left="{across(day)}%" aria-hidden="true">
          if day == 0 { "Day 0" } else { "{day}" }
        </span>
      }
      children()
    </div>
  </div>
}

// A drawing whose x is a day and whose y is a loss. What goes off the chart is cut off.
pub view Layer(children: view()) {
  <svg
    class="layer"
    viewBox="0 -{top_loss} {final_day} {top_loss}"
    preserveAspectRatio="none"
    overflow="hidden"
    aria-hidden="true"
  >
    <g transform="scale(1 -1)">children()</g>
  </svg>
}

pub view CorridorFill() {
  corridor = hatchery.corridor else return

  <polygon class="corridor-fill" points={scale.outline(corridor.bands)}/>
}

// The edges go on top of the curves, which would otherwise hide the corridor.
pub view CorridorEdges() {
  corridor = hatchery.corridor else return

  <Edges
    low={scale.points(corridor.bands.map(band => band.low))}
    high={scale.points(corridor.bands.map(band => band.high))}
  />
}

// The key is drawn with the chart's own marks, so that the two can't differ.
pub view CorridorKey() {
  <svg width="28" height="16" aria-hidden="true"><Edges low="0,13 28,13" high="0,3 28,3"/></svg>
}

view Edges(low: Str, high: Str) {
  <path class="corridor-glow" d="M{low} M{high}"/>
  <polyline class="corridor-edge" points={low}/>
  <polyline class="corridor-edge" points={high}/>
}

// One egg's curve in bold, and its forecast if it has one.
pub view Trace(egg: Egg) {
  <g class={egg.outcome.name}>
    <polyline class="halo" points={scale.points(egg.curve)}/>
    <polyline class="trace" points={scale.points(egg.curve)}/>
    if egg.outcome == :incubating and forecast.has_trend(egg) {
      ahead = scale.points(forecast.course(egg), first_day: egg.age())
      <polyline class="halo" points={ahead}/>
      <polyline class="forecast" points={ahead}/>
    }
  </g>
}
