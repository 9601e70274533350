// The valley behind the building site. It runs far past the picture's edges, to fill any window.
import ./drawing { grass_top }
import ./plans { Plan }

pub view Scenery() {
  <g aria-hidden="true">
    <linearGradient id="sky" gradientUnits="userSpaceOnUse" x1="0" y1="-150" x2="0" y2="650">
      <stop offset="0" stop-color="#8fc3e4"/>
      <stop offset="0.6" stop-color="#cfe6ea"/>
      <stop offset="1" stop-color="#fbeecb"/>
    </linearGradient>
    <pattern id="tufts" width="230" height="110" patternUnits="userSpaceOnUse">
      <path
        class="tuft"
        d="M 40 56 l -6 -12 m 6 12 v -16 m 0 16 l 7 -12 M 160 104 l -6 -12 m 6 12 l 5 -14"
      />
      <circle cx="112" cy="70" r="4" fill="#fdf3c4"/>
    </pattern>
    <rect x="-3000" y="-2000" width="7000" height="2800" fill="url(#sky)"/>
    <circle class="sun" cx="1010" cy="20" r="58"/>
    <Cloud x={-140} y={150}/>
    <Cloud x={150} y={20}/>
    <Cloud x={930} y={200}/>
    <Cloud x={1420} y={60}/>
    <path
      fill="#c3d6b6"
      d="M -3000 640 H -1200 Q -800 540 -400 600 T 300 610 T 900 600 T 1600 590 T 2400 640 H 4000 V 800 H -3000 Z"
    />
    <path
      fill="#d9d391"
      d="M -3000 700 H -900 Q -300 610 200 680 T 1100 670 T 2000 700 H 4000 V 800 H -3000 Z"
    />
    <path
      fill="#accb83"
      d="M -3000 740 H -800 Q -200 700 400 735 T 1500 720 T 2400 740 H 4000 V 800 H -3000 Z"
    />
    for x in [-520, -190, 1190, 1480] { <Tree x={x}/> }
    <path
      class="rails"
      d="M -3000 738 H -90 M -3000 764 H -90 M 1090 738 H 4000 M 1090 764 H 4000"
    />
    <path class="posts" d="M -96 756 H -3000 M 1096 756 H 4000"/>
    <rect x="-3000" y={grass_top} width="7000" height="2000" fill="#84b05c"/>
    <rect x="-3000" y={grass_top} width="7000" height="2000" fill="url(#tufts)"/>
  </g>
}

view Cloud(x: Int, y: Int) {
  <path
    class="cloud"
    d="M {x} {y} a 28 28 0 0 1 10 -54 a 48 48 0 0 1 90 -18 a 36 36 0 0 1 58 22 a 25 25 0 0 1 6 50 Z"
  />
}

view Tree(x: Int) {
  <g transform="translate({x} {grass_top})">
    <path fill="#7d5a3a" d="M -13 2 L -8 -130 H 8 L 13 2 Z"/>
    <circle fill="#5f9450" cx="-46" cy="-146" r="52"/>
    <circle fill="#5f9450" cx="46" cy="-150" r="56"/>
    <circle fill="#72a65c" cy="-196" r="66"/>
  </g>
}

// Two of the sites have ground of their own.
pub view Terrain(plan: Plan) {
  match plan {
    :bank_barn => <path
      fill="#98bf6e"
      d="M 60 790 Q 330 760 480 660 T 900 545 Q 1150 540 1420 790 Z"
    />
    :bridge => {
      <path
        fill="#86bcdc"
        d="M 440 738 Q 400 770 330 800 T 300 960 L 100 2000 H 900 L 700 960 Q 740 850 660 800 T 560 744 Z"
      />
      <path class="ripples" d="M 450 790 h 60 M 370 850 h 80 M 550 830 h 70 M 470 905 h 100"/>
    }
    else => {}
  }
}
