// The picture of the building site.
import ./board { Board, GridLines }
import ./pose { Placement }
import ./pegs
import ./scenery { Scenery }
import ./timber { RoofPoint, Stone, Timber }
import ./yard

pub view Scene() {
  live joints = pegs.find(yard.laid.beams, yard.plan.stones())

  <div class="scene">
    <svg viewBox="-60 -90 1120 1040" role="group" aria-label="The building site">
      <Scenery/>
      <GridLines/>
      for square in yard.plan.stones() key square.name() { <Stone square={square}/> }
      for beam in yard.laid.beams key beam.text() {
        <Timber beam={beam} joints={@joints} placement={Placement {}} is_loose={false}/>
      }
      for square in yard.plan.roof_points() key square.name() {
        <RoofPoint square={square} is_reached={yard.laid.covers(square)}/>
      }
      <Board/>
    </svg>
  </div>
}
