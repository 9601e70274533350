// The picture of the building site.
import ./board { Board, GridLines }
import ./drawing { foreshortening, path_through }
import ./finished { Cladding, FarBuildings, Party }
import ./grid
import ./motion { Motion }
import ./neighbors { Neighbors, Ropes }
import ./plans { Plan }
import ./pointing { Halos }
import ./pose { Placement }
import ./raising
import ./scenery { Scenery, Terrain }
import ./sketched { SketchedLine }
import ./timber { RoofPoint, Stone, Timber }
import ./yard

// From any farther away, the edges of the scenery would show.
const farthest_zoom = 0.45

pub view Scene() {
  live raised = Plan.all.filter(plan => plan != yard.plan and yard.so_far.award(plan) != :not_yet)
  live zoom = if raising.falling is some(motion) { zoom_for(motion) } else { 1.0 }

  <div id="scene" class="scene" class.building={raising.is_building}>
    <svg
      viewBox="-60 -120 1120 1070"
      role="group"
      aria-label="The building site"
      style.scale="{@zoom}"
    >
      <Scenery/>
      <FarBuildings raised={@raised}/>
      <Terrain plan={yard.plan}/>
      <Backdrop/>
      for square in yard.plan.stones() key square.name() { <Stone square={square}/> }
      if raising.is_building or raising.stage.is_trial() { <OpenLines/> }
      <Timbers/>
      if raising.stage is :hauling | :raised(:in_doubt) {
        <Ropes roof_points={yard.plan.roof_points()} height={raising.height}/>
      }
      <Neighbors stage={raising.stage}/>
      if raising.stage is :building | :tried(:standing(_) | :in_doubt, _) { <RoofPoints/> }
      if raising.is_building {
        <Halos/>
        <Board/>
      }
    </svg>
  </div>
}

// The view steps back from a frame that falls sideways, so that the fall stays in sight.
fn zoom_for(motion: Motion) -> F64 {
  middle = F64(grid.columns - 1) / 2.0
  var widest = middle
  for pose in motion.poses {
    for beam, line in motion.linkage.lines {
      for end in [line.start, line.end()] {
        widest = max(widest, (motion.linkage.locate(pose, beam, end).x - middle).abs())
      }
    }
  }

  max(middle / widest, farthest_zoom).round_to(2)
}

// What goes just behind the frame.
view Backdrop() {
  match raising.stage {
    :building => {
      <path class="outline" d="{path_through(yard.plan.walls())} Z"/>
      <GridLines/>
    }
    :raised(:folding(_)) | :tried(:folding(_), _) => {
      for index, line in raising.linkage.lines key index {
        <path class="as-laid" d={path_through([line.start, line.end()])}/>
      }
    }
    :raised(:standing(_)) => {
      <Party plan={yard.plan}/>
      <Cladding plan={yard.plan}/>
    }
    else => {}
  }
}

// Chalk only reaches a star while it's on trial.
view RoofPoints() {
  for square in yard.plan.roof_points() key square.name() {
    <RoofPoint square={square} is_reached={raising.linkage.lines.any(line => line.covers(square))}/>
  }
}

view OpenLines() {
  <g class="sketch">
    for line in yard.open_lines key line.name() {
      is_on_trial = raising.on_trial.has(line)
      <SketchedLine
        line={line}
        joints={if is_on_trial { raising.linkage.joints } else { [] }}
        placement={
          if is_on_trial { raising.shown[raising.linkage.place_of(line)] } else { Placement {} }
        }
        is_loose={raising.loose_lines.has(line)}
      />
    }
  </g>
}

view Timbers() {
  <g class="frame" transform={foreshortening(raising.height)}>
    for beam in yard.laid.beams key beam.text() {
      <Timber
        beam={beam}
        joints={raising.linkage.joints}
        placement={raising.shown[raising.linkage.place_of(beam.line)]}
        is_loose={raising.loose_lines.has(beam.line)}
      />
    }
  </g>
}
