// The picture of the building site.
import ./frame { Frame }
import ./plans { Plan }
import ./pose { Placement }
import ./pegs
import ./scenery { Scenery }
import ./timber { RoofPoint, Stone, Timber }

pub view Scene(plan: Plan, frame: Frame) {
  live joints = pegs.find(frame.beams, plan.stones())

  <div class="scene">
    <svg viewBox="-60 -90 1120 1040" role="group" aria-label="The building site">
      <Scenery/>
      for square in plan.stones() key square.name() { <Stone square={square}/> }
      for beam in frame.beams key beam.text() {
        <Timber beam={beam} joints={@joints} placement={Placement {}} is_loose={false}/>
      }
      for square in plan.roof_points() key square.name() {
        <RoofPoint square={square} is_reached={frame.covers(square)}/>
      }
    </svg>
  </div>
}
