// The rules, as the player needs them.
import widgets/dialog
import ./frame { Beam }
import ./pegs
import ./pose { Placement }
import ./timber { Timber }

pub view Help(on.close, children: view()) {
  <dialog.Dialog class="sheet" aria-label="The rules" on.close={on.close()}>
    <h2 tabindex="-1" autofocus>"How to raise a barn"</h2>
    <p>"Build from the stones up to every star, so that no beam can move. Then raise the frame."</p>
    <div class="joints">
      <Joint beams="OAK B8 B6, OAT B8 D8">"One shared letter is a peg, and it swivels."</Joint>
      <Joint beams="OAK B8 B6, OAT B8 D8, KIT B6 D8">"A triangle can't change its shape."</Joint>
      <Joint beams="SAW A7 C7, AWLS B7 E7">"Two shared letters make a stiff splice."</Joint>
    </div>
    <ul>
      <li>"Drag a line on the grid, or pick its two ends. The arrow keys and Enter work too."</li>
      <li>"Words have 3 to 7 letters, and read from left to right or straight down."</li>
      <li>"Each letter comes out of the pile once. One that's already in a square is free."</li>
      <li>
        "Beams that only touch, or cross between squares, aren't joined. A stone pegs whatever lies on it."
      </li>
      <li>
        "A letter short? “Trade a tile” swaps one that's left in the pile for any other letter. Each building has one trade, and you can “Trade back” unless a beam needs the new tile."
      </li>
      <li>"Use few enough letters, and you win a blue ribbon."</li>
    </ul>
    <h3>"Sketch it first"</h3>
    <ul>
      <li>
        "Mark a line and press “Keep this line” to chalk it in, with no word. A sketch has room for 12, takes no letters, and holds nothing up."
      </li>
      <li>
        "“Try the sketch” tells you whether your beams and chalk lines would hold together, and how many letters they'd take."
      </li>
      <li>
        "Pick a line from the sketch's list to spell it, or its × to rub it out. Point at a line or a beam in its list, or rest a finger on it, to find it in the picture."
      </li>
      <li>
        "While there's chalk to spell, a neighbor only offers words that leave a way to spell the rest."
      </li>
    </ul>
    <div class="wide-only">children()</div>
    <button class="primary" on.click={on.close()}>"Let's build"</button>
  </dialog.Dialog>
}

view Joint(beams: Str, children: view()) {
  live sample = beams.split(',').list().filter_map(text => Beam.from_text(text))

  <figure>
    <svg viewBox="-50 -50 500 300" aria-hidden="true">
      for beam in @sample key beam.word {
        <Timber
          beam={beam}
          joints={pegs.find(@sample.map(it => it.line), [])}
          placement={Placement {}}
          is_loose={false}
        />
      }
    </svg>
    <figcaption>children()</figcaption>
  </figure>
}
