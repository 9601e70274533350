// What's saved between visits.
import json { Json }
import ./frame { Beam, Frame }
import ./plans { Plan }

// Both maps are keyed by a plan's name. `best` has the fewest letters of any frame that has stood.
pub data Progress { beams: Map<Text, List<Text>> = Map(), best: Map<Text, Int> = Map() }
pub Progress is Json

pub type Award = not_yet | raised | ribbon

// Saved beams are laid afresh, so even a save that was edited by hand can't break the rules.
pub fn Progress.frame_for(self, plan: Plan) -> Frame {
  saved = @beams.get(plan.name) else return Frame.of(plans.pile_for(plan), plan.head_start())
  Frame.of(plans.pile_for(plan), saved.filter_map(text => Beam.from_text(text)))
}

pub fn Progress.keep(edit self, plan: Plan, beams: [Beam]) {
  @beams[plan.name] = beams.map(beam => beam.text())
}

pub fn Progress.record(edit self, plan: Plan, letters: Int) {
  @best[plan.name] = min(letters, @best.get(plan.name) else letters)
}

pub fn Progress.award(self, plan: Plan) -> Award {
  letters = @best.get(plan.name) else return :not_yet
  if letters <= plan.par { :ribbon } else { :raised }
}

// The next building that hasn't been raised, going round to the first after the last.
pub fn Progress.next_after(self, plan: Plan) -> Plan? {
  waiting = Plan.all.filter(other => @award(other) == :not_yet)
  if waiting.first_where(other => Int(other) > Int(plan)) is some(later) {
    later
  } else {
    waiting.first()
  }
}
