// The buttons that raise the frame or try the sketch, and what the page says about how that went.
import icons { Icon }
import ./grid { Line }
import ./motion { Motion }
import ./plans { Plan }
import ./raising
import ./stages { Ending }
import ./trial { Tally }
import ./yard

pub view Outcome() {
  <section class="outcome" class.ready={raising.is_building} aria-live="polite">
    match raising.stage {
      :building => <RaiseButton/>
      :hauling => <h3>"Heave! Heave! Heave!"</h3>
      :raised(:standing(is_taut)) => <Success is_taut={is_taut}/>
      :raised(:folding(motion)) => <Failure motion={motion}/>
      :raised(:in_doubt) => <Doubt/>
      :trying => <p>"The neighbors are sizing it up…"</p>
      :tried(ending, tally) => <Forecast ending={ending} tally={tally}/>
    }
  </section>
}

view RaiseButton() {
  live points = yard.plan.roof_points()
  live reached = @points.count(point => yard.laid.covers(point))

  fn raise() {
    Window.scroll_into_view("scene")
    raising.raise()
  }

  fn try_sketch() {
    Window.scroll_into_view("scene")
    raising.try_sketch()
  }

  <p class="reach" class.above={not yard.open_lines.is_empty()}>
    <Icon name={icons.star}/>"{@reached} of {@points.size.with_noun("roof point", "roof points")}"
  </p>
  if not yard.open_lines.is_empty() { <button on.click={try_sketch()}>"Try the sketch"</button> }
  <button class="primary" disabled={not yard.plan.is_reached_by(yard.laid)} on.click={raise()}>
    "Raise the frame"
  </button>
}

view Success(is_taut: Bool) {
  live next = yard.so_far.next_after(yard.plan)

  <h3>"It holds!"</h3>
  <p>
    if is_taut {
      "It's a near thing. Part of it would like to fold, but the pegs pull tight the moment it tries."
    } else {
      "The ropes are off, and not a beam can move."
    }
  </p>
  <Score letters={yard.laid.letters_used()} par={yard.plan.par}/>
  if @next is none {
    <blockquote>"“That's every building in the valley. Fetch the fiddle!”"</blockquote>
  }
  <footer>
    <button autofocus={@next is none} on.click={back_to_work()}>"Keep tinkering"</button>
    if @next is some(plan) {
      <button class="primary" autofocus on.click={move_on(plan)}>"Next: the {plan.title}"</button>
    }
  </footer>
}

view Score(letters: Int, par: Int) {
  <p class="score" class.won={letters <= par}>
    <Icon name={icons.award}/>
    <span>
      <strong>"{letters} letters. "</strong>
      if letters <= par {
        "That wins the blue ribbon!"
      } else {
        "A blue ribbon takes {par} or fewer."
      }
      if yard.so_far.best.get(yard.plan.name) is some(best) and best < letters {
        " Your best is {best}."
      }
    </span>
  </p>
}

view Failure(motion: Motion) {
  <h3>"It folds!"</h3>
  <p class="moved">"Every peg held, but {loose_parts()} could still move."</p>
  <Replay motion={motion}/>
  <BackToWork/>
}

view Replay(motion: Motion) {
  <div class="replay">
    <button class="icon" aria-label="Watch it again" on.click={raising.play_fold()}>
      <Icon name={icons.rotate_ccw}/>
    </button>
    <input
      type="range"
      aria-label="Wind the fold back and forth"
      min="0"
      max={motion.poses.size - 1}
      value={raising.pose_index}
      on.input={raising.show_pose(value)}
    />
  </div>
  <blockquote>"“{remedy(motion)}”"</blockquote>
}

view Doubt() {
  <h3>"Too close to call!"</h3>
  <p>
    "Nobody can make it fold, but nobody dares let go of the ropes. Add a brace, and try again."
  </p>
  <BackToWork/>
}

view Forecast(ending: Ending, tally: Tally) {
  match ending {
    :standing(_) => <h3>"It would hold"</h3>
    :folding(motion) => {
      <h3>"It would fold"</h3>
      <p class="moved">"Every peg would hold, but {loose_parts()} could still move."</p>
      <Replay motion={motion}/>
    }
    :in_doubt => {
      <h3>"Too close to call"</h3>
      <p>"Nobody can make it fold, but nobody can be sure that it would stand. Add a brace."</p>
    }
  }
  <Count stars={tally.stars} letters={tally.letters}/>
  <BackToWork/>
}

view Count(stars: Int, letters: Int) {
  live pile = yard.laid.pile.size

  <p class="score tally">
    <span>
      <strong>"{stars} of {yard.plan.roof_points().size} stars, and {letters} letters. "</strong>
      "That's {if letters <= yard.plan.par { "within" } else { "over" }} the ribbon's {yard.plan.par}."
      if letters > @pile {
        <span class="danger">" It's more than the whole pile of {@pile}."</span>
      }
    </span>
  </p>
}

view BackToWork() {
  <footer>
    <button class="primary" autofocus on.click={back_to_work()}>"Back to work"</button>
  </footer>
}

fn back_to_work() {
  raising.back_to_work()
  Window.focus("grid")
}

fn move_on(plan: Plan) {
  yard.choose(plan)
  Window.focus("grid")
}

// Names the plainest fault that the frame has.
fn remedy(motion: Motion) -> Text {
  joints = motion.linkage.joints
  if Set.of(joints.filter(peg => peg.other is none).map(peg => peg.square)).size < 2 {
    return "A frame has to be pegged to at least two stones."
  }

  for (line, name) in parts() {
    index = motion.linkage.place_of(line)
    own = joints.filter(peg => peg.beam == index or peg.other == index)
    match Set.of(own.map(peg => peg.square)).size {
      0 => return "{name} isn't pegged to anything."
      1 => return "{name} has only one peg, and swings on it."
      else => {}
    }
  }

  "Pegs swivel, so any shape with four sides or more can sag. Brace a corner, and make a triangle."
}

// What was judged. A beam goes by its word, and an open line by its ends.
fn parts() -> List<(Line, Text)> {
  yard.laid.beams.map(beam => (beam.line, beam.word))
    + raising.on_trial.map(line => (line, line.name()))
}

fn loose_parts() -> Text {
  listed(parts().filter(((line, _)) => raising.loose_lines.has(line)).map(((_, name)) => name))
}

fn listed(names: [Text]) -> Text {
  if names.size < 2 { return names.join("") }
  "{names[..names.size - 1].join(", ")} and {names[names.size - 1]}"
}
