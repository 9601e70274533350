// The building that's being worked on, and its frame.
import storage
import ./draft
import ./frame { Beam, Frame }
import ./plans { Plan }
import ./progress { Progress }
import ./raising

live saved = storage.slot("barn-of-words", Progress {}, on.outside_change: start_afresh())
live chosen = storage.slot<Text>("barn-of-words-plan", "", on.outside_change: start_afresh())

pub live so_far = @saved.value
pub live plan = Plan.from_name(@chosen.value) else Plan.woodshed
pub live laid = @so_far.frame_for(@plan)

pub fn choose(next: Plan) {
  if next == @plan { return }
  start_afresh()
  @chosen.set(next.name)
}

pub fn lay(beam: Beam) {
  var changed = copy @laid
  changed.lay(beam)
  save(changed.beams)
}

pub fn take_down(beam: Beam) {
  var changed = copy @laid
  changed.take_down(beam)
  save(changed.beams)
}

pub fn record_raising() {
  (current, letters) = (@plan, @laid.letters_used())
  @saved.change(it => it.record(current, letters))
}

fn save(beams: [Beam]) {
  current = @plan
  @saved.change(it => it.keep(current, beams))
}

// A chalk line or a verdict belongs to one frame, and goes when another takes its place.
fn start_afresh() {
  raising.back_to_work()
  draft.rub_out()
}
