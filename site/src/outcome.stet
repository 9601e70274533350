// The button that raises the frame, and what the page says about how that went.
import icons { Icon }
import ./motion { Motion }
import ./plans { Plan }
import ./raising
import ./yard

pub view Outcome() {
  <section class="outcome" class.ready={raising.is_building} aria-live="polite">
    match raising.stage {
      :building => <RaiseButton/>
      :hauling => <h3>"Heave! Heave! Heave!"</h3>
      :standing(is_taut) => <Success is_taut={is_taut}/>
      :folding(motion) => <Failure motion={motion}/>
      :in_doubt => <Doubt/>
    }
  </section>
}

view RaiseButton() {
  live points = yard.plan.roof_points()
  live reached = @points.count(point => yard.laid.covers(point))

  fn raise() {
    Window.scroll_into_view("scene")
    raising.raise()
  }

  <p class="reach">
    <Icon name={icons.star}/>"{@reached} of {@points.size.with_noun("roof point", "roof points")}"
  </p>
  <button class="primary" disabled={not yard.plan.is_reached_by(yard.laid)} on.click={raise()}>
    "Raise the frame"
  </button>
}

view Success(is_taut: Bool) {
  live next = yard.so_far.next_after(yard.plan)

  <h3>"It holds!"</h3>
  <p>
    if is_taut {
      "It's a near thing. Part of it would like to fold, but the pegs pull tight the moment it tries."
    } else {
      "The ropes are off, and not a beam can move."
    }
  </p>
  <Score letters={yard.laid.letters_used()} par={yard.plan.par}/>
  if @next is none {
    <blockquote>"“That's every building in the valley. Fetch the fiddle!”"</blockquote>
  }
  <footer>
    <button autofocus={@next is none} on.click={back_to_work()}>"Keep tinkering"</button>
    if @next is some(plan) {
      <button class="primary" autofocus on.click={move_on(plan)}>"Next: the {plan.title}"</button>
    }
  </footer>
}

view Score(letters: Int, par: Int) {
  <p class="score" class.won={letters <= par}>
    <Icon name={icons.award}/>
    <span>
      <strong>"{letters} letters. "</strong>
      if letters <= par {
        "That wins the blue ribbon!"
      } else {
        "A blue ribbon takes {par} or fewer."
      }
      if yard.so_far.best.get(yard.plan.name) is some(best) and best < letters {
        " Your best is {best}."
      }
    </span>
  </p>
}

view Failure(motion: Motion) {
  <h3>"It folds!"</h3>
  <p class="moved">
    "Every peg held, but {listed(raising.loose_beams.map(beam => beam.word))} could still move."
  </p>
  <div class="replay">
    <button class="icon" aria-label="Watch it again" on.click={raising.play_fold()}>
      <Icon name={icons.rotate_ccw}/>
    </button>
    <input
      type="range"
      aria-label="Wind the fold back and forth"
      min="0"
      max={motion.poses.size - 1}
      value={raising.pose_index}
      on.input={raising.show_pose(value)}
    />
  </div>
  <blockquote>"“{remedy(motion)}”"</blockquote>
  <footer>
    <button class="primary" autofocus on.click={back_to_work()}>"Back to work"</button>
  </footer>
}

view Doubt() {
  <h3>"Too close to call!"</h3>
  <p>
    "Nobody can make it fold, but nobody dares let go of the ropes. Add a brace, and try again."
  </p>
  <footer>
    <button class="primary" autofocus on.click={back_to_work()}>"Back to work"</button>
  </footer>
}

fn back_to_work() {
  raising.back_to_work()
  Window.focus("grid")
}

fn move_on(plan: Plan) {
  yard.choose(plan)
  Window.focus("grid")
}

// Names the plainest fault that the frame has.
fn remedy(motion: Motion) -> Text {
  joints = motion.linkage.joints
  if Set.of(joints.filter(peg => peg.other is none).map(peg => peg.square)).size < 2 {
    return "A frame has to be pegged to at least two stones."
  }

  for beam in yard.laid.beams {
    index = motion.linkage.place_of(beam.line)
    own = joints.filter(peg => peg.beam == index or peg.other == index)
    match Set.of(own.map(peg => peg.square)).size {
      0 => return "{beam.word} isn't pegged to anything."
      1 => return "{beam.word} has only one peg, and swings on it."
      else => {}
    }
  }

  "Pegs swivel, so any shape with four sides or more can sag. Brace a corner, and make a triangle."
}

fn listed(names: [Text]) -> Text {
  if names.size < 2 { return names.join("") }
  "{names[..names.size - 1].join(", ")} and {names[names.size - 1]}"
}
