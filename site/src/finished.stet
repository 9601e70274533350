// What a building looks like once its frame has stood: boarded, roofed and lived in.
import ./drawing { path_through, to_square }
import ./grid { Square }
import ./plans { Plan }

// `door` is the middle of the door's sill, and `hill` is the building's place in the distance.
data Trim { paint: Literal, door: (Int, Int), door_scale: F64, hill: (Int, Int) }

table trim(plan: Plan) -> Trim {
  :woodshed   => Trim { paint: "#8f5a3c", door: (500, 700), door_scale: 0.9, hill: (40, 612) }
  :hen_coop   => Trim { paint: "#3f7f86", door: (500, 700), door_scale: 0.6, hill: (110, 622) }
  :goat_shed  => Trim { paint: "#64803f", door: (450, 700), door_scale: 0.8, hill: (190, 634) }
  :corn_crib  => Trim { paint: "#c2772e", door: (500, 520), door_scale: 0.65, hill: (700, 650) }
  :stable     => Trim { paint: "#a8352a", door: (500, 700), door_scale: 1.2, hill: (770, 644) }
  :cart_porch => Trim { paint: "#4a6a96", door: (250, 700), door_scale: 0.8, hill: (860, 636) }
  :bank_barn  => Trim { paint: "#a8352a", door: (270, 700), door_scale: 1.2, hill: (270, 642) }
  :bridge     => Trim { paint: "#8a3038", door: (500, 600), door_scale: 1.1, hill: (360, 660) }
  :great_barn => Trim { paint: "#a8352a", door: (500, 700), door_scale: 1.9, hill: (590, 654) }
}

pub view Cladding(plan: Plan) {
  live outline = "{path_through(plan.walls())} Z"
  live roof = plan.roof_points()

  <g class="cladding" aria-hidden="true">
    <pattern id="boards" width="33.3" height="100" patternUnits="userSpaceOnUse">
      <rect width="3" height="100" fill="#0003"/>
    </pattern>
    <g class="walls">
      <path d={@outline} fill={trim(plan).paint} stroke={trim(plan).paint} stroke-width="84"/>
      <path d={@outline} fill="url(#boards)" stroke="#fffaf0" stroke-width="12"/>
      <Door sill={trim(plan).door} scale={trim(plan).door_scale}/>
    </g>
    <g class="roof">
      if @roof.min_by(point => (point.y, (point.x - grid.columns / 2).abs())) is some(peak) {
        <WeatherVane peak={peak}/>
      }
      <path class="eaves" d={path_through(@roof)}/>
      <path class="shingles" d={path_through(@roof)}/>
    </g>
  </g>
}

view Door(sill: (Int, Int), scale: F64) {
  <g class="door" transform="translate({sill.0} {sill.1}) scale({scale})">
    <rect x="-100" y="-170" width="200" height="170"/>
    <path d="M 0 0 V -170 M -100 0 L 0 -170 L 100 0 M -100 -170 L 0 0 L 100 -170"/>
  </g>
}

view WeatherVane(peak: Square) {
  <g class="vane" transform={to_square(peak)}>
    <path d="M 0 -50 V -112 M -32 -98 H 34 m -12 -9 l 12 9 l -12 9 M -38 -106 l 8 8 l -8 8 M -28 -106 l 8 8 l -8 8"/>
  </g>
}

// Flags run from the eaves out to either side, and the hens come to see.
pub view Party(plan: Plan) {
  live roof = plan.roof_points()

  <g class="party" aria-hidden="true">
    <Bunting from={@roof[0]} side={-1}/>
    <Bunting from={@roof[@roof.size - 1]} side={1}/>
    // At the bridge, they'd be standing in the creek.
    if plan != :bridge {
      <g transform="translate(420 895)"><Hen/></g>
      <g transform="translate(590 915) scale(-1 1)" class="brown"><Hen/></g>
      <g transform="translate(490 922) scale(0.45)" class="chick"><Hen/></g>
    }
  </g>
}

view Bunting(from: Square, side: Int) {
  <g class="bunting" transform="{to_square(from)} scale({side} 1)">
    <path class="string" d="M 0 0 Q 750 240 1500 0"/>
    for flag in 1..30 {
      // This is where the string's curve is, at a thirtieth of its length for each flag.
      part = F64(flag) / 30.0
      <path
        d="M -17 0 H 17 L 0 42 Z"
        transform="translate({flag * 50} {480.0 * part * (1.0 - part)}) rotate({18.0 - 36.0 * part})"
      />
    }
  </g>
}

view Hen() {
  <path class="feet" d="M -5 -14 V 0 h 6 M 6 -14 V 0 h 6"/>
  <g class="hen">
    <path fill="#d23a28" d="M 12 -58 q 0 -14 7 -8 q 5 -9 8 0 q 6 -2 2 9 Z"/>
    <path fill="#e9a323" d="M 29 -55 l 12 5 l -12 5 Z"/>
    <path d="M -32 -52 Q -12 -34 8 -42 Q 8 -62 21 -62 T 31 -42 Q 30 -12 0 -12 T -32 -52 Z"/>
    <circle fill="#2a1a0e" cx="23" cy="-53" r="2.2"/>
  </g>
}

pub view FarBuildings(raised: [Plan]) {
  for plan in raised {
    (x, y) = trim(plan).hill
    <g class="far" transform="translate({x} {y}) scale(0.085)" aria-hidden="true">
      <path d="{path_through(plan.walls())} Z" fill={trim(plan).paint}/>
      <path class="eaves" d={path_through(plan.roof_points())}/>
    </g>
  }
}
