// Draws a frame's beams, and the stones and roof points of its plan.
import ./drawing { along, grass_top, matrix, reach, to_square, unit }
import ./frame { Beam }
import ./grid { Square }
import ./pegs { Peg }
import ./pose { Placement }
import ./transform { Transform }

pub view Timber(beam: Beam, joints: [Peg], placement: Placement, is_loose: Bool) {
  live tip = reach(beam.line)

  <g
    class="beam {beam.line.direction.name}"
    class.loose={is_loose}
    data-word={beam.word}
    transform={matrix(Transform.of(beam.line, placement))}
  >
    <g transform={along(beam.line)}>
      <rect class="plank" x={-@tip} y="-28" width={2.0 * @tip} height="56" rx="7"/>
      <path
        class="grain"
        d="M {12.0 - @tip} -19 Q 0 -13 {@tip - 12.0} -20 M {@tip - 14.0} 18 Q 0 23 {14.0 - @tip} 15"
      />
    </g>
    for index, square in beam.line.squares() key index {
      is_pegged = joints.any(peg => peg.square == square)
      <g class.peg={is_pegged} transform={to_square(square)}>
        if is_pegged { <circle r="31"/> }
        <text class="letter">"{Char(beam.word[index])}"</text>
      </g>
    }
  </g>
}

// A stone above the bottom row stands on a pier.
pub view Stone(square: Square) {
  live depth = grass_top + 8.0 - F64(square.y) * unit

  <g class="stone" transform={to_square(square)}>
    <path d="M -52 {@depth} L -46 -16 Q -44 -44 -14 -46 H 16 Q 44 -42 46 -14 L 52 {@depth} Z"/>
    for course in 0..2 * (grid.rows - square.y) - 1 {
      <path class="mortar" d="M -46 {46 + course * 50} h 92 m {-30 - course % 2 * 32} 0 v 48"/>
    }
    <circle r="13"/>
  </g>
}

pub view RoofPoint(square: Square, is_reached: Bool) {
  <g class="roof-point" class.reached={is_reached} transform={to_square(square)}>
    <circle r="44"/>
    if is_reached {
      <circle class="seal" cx="33" cy="-33" r="15"/>
      <path class="tick" d="M 26 -33 l 5 6 l 9 -12"/>
    } else {
      <path
        class="star"
        d="M 0 -27 L 8 -10 L 26 -8 L 12 4 L 16 22 L 0 13 L -16 22 L -12 4 L -26 -8 L -8 -10 Z"
      />
    }
  </g>
}
