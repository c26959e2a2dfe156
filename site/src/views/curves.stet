// The main chart, with a curve for each egg.
import ../hatchery
import ../rules/egg { Egg }
import ../rules/scale
import ./plot { Axes, CorridorEdges, CorridorFill, Layer }

pub view CurvesPanel() {
  <section class="panel curves" aria-label="Weight lost">
    <header><h2>"Weight lost since setting"</h2></header>
    <Axes class="chart">
      <Layer><CorridorFill/></Layer>
      <Layer>
        for egg in hatchery.eggs { <Curve egg={egg}/> }
      </Layer>
      <Layer><CorridorEdges/></Layer>
    </Axes>
  </section>
}

view Curve(egg: Egg) {
  <polyline class="curve {egg.outcome.name}" data-egg={egg.id} points={scale.points(egg.curve)}/>
}
