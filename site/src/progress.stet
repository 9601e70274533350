// What's saved between visits.
import json { Json }
import ./frame { Beam, Frame }
import ./grid
import ./judgment { Judgment }
import ./piles { Capital, Pile, Trade }
import ./plans { Plan }
import ./sketch { Sketch }

// The maps are keyed by a plan's name. `best` has the fewest letters of any frame that has stood.
// A trade is written as the letter given and the letter got, as in "UB".
pub type Progress {
  beams: Map<Text, List<Text>> = Map(),
  pub readonly best: Map<Text, Int> = Map(),
  sketches: Map<Text, List<Text>> = Map(),
  trades: Map<Text, Text> = Map(),
}
  claim every method except [record] { identical(@best, old @best) }
  claim every method except [save_beams, save_pile] { identical(@beams, old @beams) }
  claim every method except [save_sketch] { identical(@sketches, old @sketches) }
  claim every method except [save_pile] { identical(@trades, old @trades) }

pub Progress is Json

pub type Award = not_yet | raised | ribbon

pub fn Progress.new() -> Progress {
  claim result.best.size == 0

  Progress {}
}

// Saved beams are laid afresh, so even a save that was edited by hand can't break the rules.
pub fn Progress.frame_for(self, plan: Plan) -> Frame {
  claim result.pile == @pile_for(plan).letters
  claim result.pile.size == plans.letters_for(plan).size
  claim if not @trades.has(plan.name) { result.pile == plans.letters_for(plan) }

  letters = @pile_for(plan).letters
  saved = @beams.get(plan.name) else return Frame.of(letters, plan.head_start())
  Frame.of(letters, saved.filter_map(text => Beam.from_text(text)))
}

pub fn Progress.save_beams(edit self, plan: Plan, beams: [Beam]) {
  claim every other: Text {
    other == plan.name or @beams.get(other) == (old @beams).get(other)
  }

  @beams[plan.name] = beams.map(beam => beam.text())
}

spec fn Progress.has_trade(self, plan: Plan, trade: Trade) -> Bool {
  @trades.get(plan.name) is some(saved)
    and saved.bytes == [trade.given, trade.got]
    and plans.letters_for(plan).bytes.has(trade.given)
}

// A saved trade is made afresh too, and is left out if the rules refuse it.
pub fn Progress.pile_for(self, plan: Plan) -> Pile {
  claim result.brought == plans.letters_for(plan)
  claim every trade: Trade { (result.trade == trade) == @has_trade(plan, trade) }

  var pile = Pile(plans.letters_for(plan))
  saved = @trades.get(plan.name) else return pile
  [given, got] = saved.bytes else return pile
  (some(tile), some(letter)) = (Capital.of(given), Capital.of(got)) else return pile
  prove (Frame(pile.letters).left(tile) > 0) == pile.letters.bytes.has(tile)
  _ = pile.make_trade(tile, letter, Frame(pile.letters)) catch _ { return pile }
  pile
}

// Does nothing if a beam needs a tile that would go, as when another tab has only just laid it.
pub fn Progress.save_pile(edit self, plan: Plan, pile: Pile) {
  require pile.brought == plans.letters_for(plan)
  claim if old @frame_for(plan).can_be_spelled_from(pile.letters) {
    every trade: Trade { @has_trade(plan, trade) == (pile.trade == trade) }
  } else {
    identical(self, old self)
  }

  claim every other: Text {
    other == plan.name
      or (@beams.get(other) == (old @beams).get(other)
        and @trades.get(other) == (old @trades).get(other))
  }

  frame = @frame_for(plan)
  if not frame.can_be_spelled_from(pile.letters) { return }

  // A saved beam that's left out for want of a letter mustn't turn up along with the new tile.
  @save_beams(plan, frame.beams)
  if pile.trade is some(trade) {
    @trades[plan.name] = Text.of([trade.given, trade.got])
  } else {
    _ = @trades.swap_remove(plan.name)
  }
}

pub fn Progress.sketch_for(self, plan: Plan) -> Sketch {
  saved = @sketches.get(plan.name) else return Sketch()
  Sketch.of(saved.filter_map(name => grid.line_named(name)))
}

pub fn Progress.save_sketch(edit self, plan: Plan, sketch: Sketch) {
  @sketches[plan.name] = sketch.lines.map(line => line.name())
}

// Only a frame that stood is recorded, for its own building and with the letters that it used.
pub fn Progress.record(edit self, judgment: Judgment) {
  spec name = judgment.plan.name
  spec used = grid.squares.count(square => judgment.frame.beams.any(it => it.line.covers(square)))
  claim if judgment.verdict is :braced | :taut(_) {
    @best.get(name) == min(used, (old @best).get(name) else used)
  } else {
    identical(@best, old @best)
  }

  claim every other: Text { other == name or @best.get(other) == (old @best).get(other) }

  if not judgment.stands() { return }
  (plan, letters) = (judgment.plan, judgment.frame.letters_used())
  @best[plan.name] = min(letters, @best.get(plan.name) else letters)
}

pub fn Progress.award(self, plan: Plan) -> Award {
  claim (result != :not_yet) == @best.has(plan.name)
  claim (result == :ribbon) == (@best.get(plan.name) is some(fewest) and fewest <= plan.par)

  letters = @best.get(plan.name) else return :not_yet
  if letters <= plan.par { :ribbon } else { :raised }
}

// The next building that hasn't been raised, going round to the first after the last.
pub fn Progress.next_after(self, plan: Plan) -> Plan? {
  waiting = Plan.all.filter(other => @award(other) == :not_yet)
  if waiting.first_where(other => Int(other) > Int(plan)) is some(later) {
    later
  } else {
    waiting.first()
  }
}
