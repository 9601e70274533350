// The neighbors, who wait with their ropes, haul on them, and then cheer or clutch their heads.
import ./drawing { position }
import ./grid { Square }
import ./pose { Point, point_of }
import ./stages { Stage }

type Hat = straw | felt | bonnet

// `x` is where each one stands, in squares.
table Neighbor | x: F64 | hat: Hat | clothes: Literal | skin: Literal {
  amos         | 0.2    | :straw   | "#3f6296"        | "#f0c39a"
  ruth         | 1.3    | :bonnet  | "#8a4f8f"        | "#a86f48"
  eli          | 2.4    | :felt    | "#6a5238"        | "#e3ab80"
  june         | 7.6    | :straw   | "#2f7672"        | "#7d4e30"
  otis         | 8.7    | :felt    | "#44486e"        | "#f4cdb0"
  mae          | 9.8    | :bonnet  | "#c2563a"        | "#d99d6e"
}

// Everyone's feet, and the hands that are on a rope, are this many squares down.
const feet = 9.25
const grip = 8.5

table arms(stage: Stage) -> Literal {
  :building or :trying or :tried(_, _) => "M -13 -84 L -22 -52 M 13 -84 L 30 -62"
  :hauling or :raised(:in_doubt)       => "M -8 -84 L 30 -72 M 10 -86 L 44 -86"
  :raised(:standing(_))                => "M -13 -86 L -36 -124 M 13 -86 L 36 -124"
  :raised(:folding(_))                 => "M -13 -86 L -36 -98 L -19 -113 M 13 -86 L 36 -98 L 19 -113"
}

pub view Neighbors(stage: Stage) {
  <g
    aria-hidden="true"
    class.hauling={stage is :hauling}
    class.cheering={stage is :raised(:standing(_))}
  >
    for neighbor in Neighbor.all {
      <g transform="translate({position(Point { x: neighbor.x, y: feet })}) scale({neighbor.facing()} 1)">
        <ellipse class="shadow" rx="34" ry="7"/>
        <Figure neighbor={neighbor} stage={stage}/>
      </g>
    }
  </g>
}

// The ropes are shared out among the roof points, from left to right.
pub view Ropes(roof_points: [Square], height: F64) {
  for index, neighbor in Neighbor.all key index {
    knot = drawing.foreshortened(
      point_of(roof_points[(2 * index + 1) * roof_points.size / (2 * Neighbor.all.size)]),
      height,
    )
    hands = Point { x: neighbor.x + 0.14 * neighbor.facing(), y: grip }
    <path
      class="rope"
      d="M {position(knot)} L {position(hands)} q 0 70 {-60.0 * neighbor.facing()} 72"
    />
  }
}

fn Neighbor.facing(self) -> F64 {
  if @x < F64(grid.columns) / 2.0 { 1.0 } else { -1.0 }
}

// A figure is drawn with its feet at the origin, facing right.
view Figure(neighbor: Neighbor, stage: Stage) {
  <g class="figure">
    <path class="legs" stroke={neighbor.clothes} d="M -9 -48 L -11 -8 M 9 -48 L 11 -8"/>
    <path class="boots" d="M -14 -3 h 10 M 8 -3 h 12"/>
    <path class="arms" stroke={neighbor.skin} d={arms(stage)}/>
    <rect class="linen" x="-19" y="-95" width="38" height="50" rx="13"/>
    if neighbor.hat == :bonnet {
      <path fill={neighbor.clothes} d="M -13 -93 H 13 L 16 -62 L 28 -14 H -28 L -16 -62 Z"/>
      <path class="linen" d="M -9 -62 H 13 L 19 -22 H -12 Z"/>
      <circle class="linen" cx="-4" cy="-114" r="22"/>
    } else {
      <path
        fill={neighbor.clothes}
        d="M -13 -94 h 6 v 14 h 14 v -14 h 6 v 28 l 6 4 v 22 h -38 v -22 l 6 -4 Z"
      />
    }
    if stage is :building or stage.is_trial() {
      <ellipse class="rope" cx="33" cy="-44" rx="11" ry="20"/>
      <ellipse class="rope" cx="37" cy="-41" rx="14" ry="23"/>
    }
    <circle fill={neighbor.skin} cx="1" cy="-110" r="17"/>
    <path class="face" d="M -1 -113 v 1 M 10 -113 v 1"/>
    if stage is :raised(:folding(_)) {
      <circle class="face" cx="5" cy="-102" r="2.5"/>
    } else {
      <path class="face" d="M 0 -104 q 5 4 9 0"/>
    }
    match neighbor.hat {
      :straw => <path
        fill="#f0d26e"
        d="M -30 -118 q 0 -6 14 -7 q 0 -16 17 -16 t 17 16 q 14 1 14 7 Z"
      />
      :felt => <path fill="#3a322c" d="M -26 -119 v -5 h 11 l 2 -17 h 28 l 2 17 h 11 v 5 Z"/>
      :bonnet => {}
    }
  </g>
}
