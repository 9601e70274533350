// The building that's being worked on, and its frame.
import storage
import extra/undo { History }
import ./draft
import ./frame { Beam, Frame }
import ./judgment { Judgment }
import ./plans { Plan }
import ./progress { Progress }
import ./raising

live saved = storage.slot("barn-of-words", Progress(), on.outside_change: start_afresh())
live chosen = storage.slot<Text>("barn-of-words-plan", "", on.outside_change: start_afresh())

// The changes that this tab has made to one building, and the beams that they left it with.
data Trail { history: History<List<Beam>>, beams: List<Beam> }

var trails = Map<Plan, Trail>()

// Once another tab has changed the frame, going back along this tab's trail would erase its work.
live history: History<List<Beam>> = match @trails.get(@plan) {
  some(trail) if trail.beams == @laid.beams => trail.history
  else => History<List<Beam>>.new()
}

pub live so_far = @saved.value
pub live plan = Plan.from_name(@chosen.value) else Plan.woodshed
pub live laid = @so_far.frame_for(@plan)
pub live can_undo = @history.can_undo()
pub live can_redo = @history.can_redo()

pub fn choose(next: Plan) {
  if next == @plan { return }
  start_afresh()
  @chosen.set(next.name)
}

pub fn lay(beam: Beam) {
  var changed = copy @laid
  changed.lay(beam)
  change_to(changed.beams)
}

pub fn take_down(beam: Beam) {
  var changed = copy @laid
  changed.take_down(beam)
  change_to(changed.beams)
}

pub fn take_all_down() { change_to([]) }

pub fn undo() {
  var steps = copy @history, beams = copy @laid.beams
  if steps.undo(edit beams) { save(beams, steps) }
}

pub fn redo() {
  var steps = copy @history, beams = copy @laid.beams
  if steps.redo(edit beams) { save(beams, steps) }
}

pub fn record(judgment: Judgment) { @saved.change(it => it.record(judgment)) }

fn change_to(beams: [Beam]) {
  var steps = copy @history
  steps.record(@laid.beams)
  save(beams, steps)
}

fn save(beams: [Beam], take steps: History<List<Beam>>) {
  current = @plan
  @trails[current] = Trail { history: steps, beams }
  @saved.change(it => it.keep(current, beams))
}

// A chalk line or a verdict belongs to one frame, and goes when another takes its place.
fn start_afresh() {
  raising.back_to_work()
  draft.rub_out()
}
