// Draws the sketch in chalk.
import ./drawing { along, reach, to_square }
import ./grid { Line }

// It's wider than a plank, so that it still shows behind beams that cover all of its squares.
pub view SketchedLine(line: Line) {
  live tip = reach(line) + 4.0

  <g class="sketched" data-line={line.name()}>
    <rect x={-@tip} y="-36" width={2.0 * @tip} height="72" rx="36" transform={along(line)}/>
    for index, square in line.squares() key index { <circle r="7" transform={to_square(square)}/> }
  </g>
}
