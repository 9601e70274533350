// What's saved between visits.
import json { Json }
import ./frame { Beam, Frame }
import ./grid
import ./judgment { Judgment }
import ./plans { Plan }
import ./sketch { Sketch }

// The maps are keyed by a plan's name. `best` has the fewest letters of any frame that has stood.
pub type Progress {
  beams: Map<Text, List<Text>> = Map(),
  pub readonly best: Map<Text, Int> = Map(),
  sketches: Map<Text, List<Text>> = Map(),
}
  claim every method except [record] { identical(@best, old @best) }
  claim every method except [keep] { identical(@beams, old @beams) }

pub Progress is Json

pub type Award = not_yet | raised | ribbon

pub fn Progress.new() -> Progress {
  claim result.best.size == 0

  Progress {}
}

// Saved beams are laid afresh, so even a save that was edited by hand can't break the rules.
pub fn Progress.frame_for(self, plan: Plan) -> Frame {
  claim result.pile == plans.pile_for(plan)

  saved = @beams.get(plan.name) else return Frame.of(plans.pile_for(plan), plan.head_start())
  Frame.of(plans.pile_for(plan), saved.filter_map(text => Beam.from_text(text)))
}

pub fn Progress.keep(edit self, plan: Plan, beams: [Beam]) {
  @beams[plan.name] = beams.map(beam => beam.text())
}

pub fn Progress.sketch_for(self, plan: Plan) -> Sketch {
  saved = @sketches.get(plan.name) else return Sketch()
  Sketch.of(saved.filter_map(name => grid.line_named(name)))
}

pub fn Progress.keep_sketch(edit self, plan: Plan, sketch: Sketch) {
  @sketches[plan.name] = sketch.lines.map(line => line.name())
}

// Only a frame that stood is recorded, for its own building and with the letters that it used.
pub fn Progress.record(edit self, judgment: Judgment) {
  spec name = judgment.plan.name
  spec used = grid.squares.count(square => judgment.frame.beams.any(it => it.line.covers(square)))
  claim if judgment.verdict is :braced | :taut(_) {
    @best.get(name) == min(used, (old @best).get(name) else used)
  } else {
    identical(@best, old @best)
  }

  claim every other: Text { other == name or @best.get(other) == (old @best).get(other) }

  if not judgment.stands() { return }
  (plan, letters) = (judgment.plan, judgment.frame.letters_used())
  @best[plan.name] = min(letters, @best.get(plan.name) else letters)
}

pub fn Progress.award(self, plan: Plan) -> Award {
  claim (result != :not_yet) == @best.has(plan.name)
  claim (result == :ribbon) == (@best.get(plan.name) is some(fewest) and fewest <= plan.par)

  letters = @best.get(plan.name) else return :not_yet
  if letters <= plan.par { :ribbon } else { :raised }
}

// The next building that hasn't been raised, going round to the first after the last.
pub fn Progress.next_after(self, plan: Plan) -> Plan? {
  waiting = Plan.all.filter(other => @award(other) == :not_yet)
  if waiting.first_where(other => Int(other) > Int(plan)) is some(later) {
    later
  } else {
    waiting.first()
  }
}
