// Draws the sketch in chalk.
import ./drawing { along, matrix, reach, to_square }
import ./grid { Line }
import ./pegs { Peg }
import ./pose { Placement }
import ./transform { Transform }

// It's wider than a plank, so that it still shows behind beams that cover all of its squares.
pub view SketchedLine(line: Line, joints: [Peg], placement: Placement, is_loose: Bool) {
  live tip = reach(line) + 4.0

  <g
    class="sketched"
    class.loose={is_loose}
    data-line={line.name()}
    transform={matrix(Transform.of(line, placement))}
  >
    <rect x={-@tip} y="-36" width={2.0 * @tip} height="72" rx="36" transform={along(line)}/>
    for index, square in line.squares() key index {
      is_pegged = joints.any(peg => peg.square == square)
      <circle
        class.peg={is_pegged}
        r={if is_pegged { 20 } else { 7 }}
        transform={to_square(square)}
      />
    }
  </g>
}
