// The building that's being worked on, and its frame, sketch and pile.
import storage
import extra/undo { History }
import ./draft
import ./frame { Beam, Frame }
import ./grid { Line }
import ./judgment { Judgment }
import ./piles { Capital, Pile }
import ./plans { Plan }
import ./progress { Progress }
import ./raising
import ./sketch { Sketch }

live saved = storage.slot("barn-of-words", Progress(), on.outside_change: catch_up())
live chosen = storage.slot<Text>("barn-of-words-plan", "", on.outside_change: start_afresh())

// All that Undo brings back.
data Work { beams: List<Beam>, sketch: Sketch, pile: Pile }

// The changes that this tab has made to one building, and what they left it with.
data Trail { history: History<Work>, work: Work }

var trails = Map<Plan, Trail>()

// Once another tab has changed the building, going back along this tab's trail would erase its
// work.
live history: History<Work> = match @trails.get(@plan) {
  some(trail) if trail.work == @work => trail.history
  else => History<Work>.new()
}

pub live so_far = @saved.value
pub live plan = Plan.from_name(@chosen.value) else Plan.woodshed
pub live laid = @so_far.frame_for(@plan)
pub live kept = @so_far.sketch_for(@plan)
pub live pile = @so_far.pile_for(@plan)
pub live open_lines = @kept.open_lines(@laid)
live work = Work { beams: @laid.beams, sketch: @kept, pile: @pile }
pub live can_undo = @history.can_undo()
pub live can_redo = @history.can_redo()

pub fn choose(next: Plan) {
  if next == @plan { return }
  start_afresh()
  @chosen.set(next.name)
}

pub fn lay(beam: Beam) {
  var changed = copy @laid
  changed.lay(beam)
  change_beams(changed.beams)
}

pub fn take_down(beam: Beam) {
  var changed = copy @laid
  changed.take_down(beam)
  change_beams(changed.beams)
}

pub fn take_all_down() { change_beams([]) }

pub fn keep(line: Line) {
  var changed = copy @kept
  changed.keep(line, @laid)
  change_sketch(changed)
}

pub fn rub_out(line: Line) {
  var changed = copy @kept
  changed.rub_out(line)
  change_sketch(changed)
}

pub fn rub_all_out() { change_sketch(Sketch()) }

pub fn trade(given: Capital, got: Capital) {
  var changed = copy @pile
  changed.make_trade(given, got, @laid)
  change_pile(changed)
}

pub fn trade_back() {
  var changed = copy @pile
  changed.trade_back(@laid)
  change_pile(changed)
}

pub fn undo() {
  var steps = copy @history, changed = copy @work
  if steps.undo(edit changed) { save(changed, steps) }
}

pub fn redo() {
  var steps = copy @history, changed = copy @work
  if steps.redo(edit changed) { save(changed, steps) }
}

pub fn record(judgment: Judgment) { @saved.change(it => it.record(judgment)) }

fn change_beams(beams: [Beam]) { change_to(Work { ..@work, beams }) }
fn change_sketch(sketch: Sketch) { change_to(Work { ..@work, sketch }) }
fn change_pile(changed: Pile) { change_to(Work { ..@work, pile: changed }) }

fn change_to(changed: Work) {
  var steps = copy @history
  steps.record(@work)
  save(changed, steps)
}

// Only the part that changed is written, as another tab may have just saved another.
fn save(changed: Work, take steps: History<Work>) {
  (current, before) = (@plan, @work)
  @trails[current] = Trail { history: steps, work: changed }
  @saved.change(it => {
    if changed.beams != before.beams { it.save_beams(current, changed.beams) }
    if changed.sketch != before.sketch { it.save_sketch(current, changed.sketch) }
    if changed.pile != before.pile { it.save_pile(current, changed.pile) }
  })
}

// A marked line or a verdict belongs to one frame, and goes when another takes its place.
fn start_afresh() {
  raising.back_to_work()
  draft.rub_out()
}

fn catch_up() {
  raising.drop_if_changed()
  draft.rub_out()
}
