// Looks for hints, a little at a time, so that it can be stopped with what it has found.
//
// It's a depth-first search for a way to spell every line. An early letter can doom a long search,
// so it starts over now and then, with more patience each time, and turns first to the lines that
// have given the most trouble. It only rules anything out when one attempt has tried everything.
import random { Rng }
import ./crossword { Crossword, Filling, alphabet }
import ./hints { Hint, Question, most_hints }
import ./spelling

pub type Advice = nothing_fits | cannot_finish | unsure | offers(List<Hint>)

// The marked line is the crossword's first.
const marked = 0

// An attempt gets this many steps at first, and a letter's promise gets up to this much at random.
const first_patience = 100
const chance = 4.0

pub type Search {
  question: Question,
  crossword: Crossword,
  // This leaves out the words that have been found. It's none if nothing is left to try.
  start: Filling?,
  untried: List<Filling> = [],
  found: List<Hint> = [],
  // How often each line has been a dead end.
  trouble: List<F64>,
  patience: Int = first_patience,
  steps_left: Int = 0,
  dice: Rng,
}
  claim @found.size <= most_hints and every hint in @found { hint.question == @question }

pub fn Search.of(question: Question) -> Search {
  lines = [question.line] + question.rest()
  crossword = Crossword.of(question.frame, lines)
  start = crossword.start()
  Search { question, crossword, start, trouble: List.filled(lines.size, 1.0), dice: random.new(1) }
}

pub fn Search.is_settled(self) -> Bool { @start is none or @found.size == most_hints }

pub fn Search.advice(self) -> Advice {
  claim if result is :offers(offered) {
    1 <= offered.size <= 6 and every hint in offered { hint.question == @question }
  }

  if not @found.is_empty() { return :offers(@found.sorted_by(hint => hint.beam.word[..])) }
  if @start is not none { return :unsure }
  if spelling.fitting_words(@question.frame, @question.line).is_empty() {
    :nothing_fits
  } else {
    :cannot_finish
  }
}

pub fn Search.think(edit self, steps: Int) {
  for _ in 0..steps {
    if @is_settled() { return }
    @step()
  }
}

fn Search.step(edit self) {
  require not @is_settled()

  if @steps_left == 0 {
    @untried = [@start else return]
    @steps_left = @patience
    @patience += @patience.ceil_div(4)
  }

  @steps_left -= 1
  filling = @untried.pop() else {
    @start = none
    return
  }

  if @crossword.tightest_blank(filling, @trouble) is some(blank) {
    @branch(filling, blank)
  } else {
    @offer(filling)
  }
}

// The most promising letter goes on top. A little chance makes each attempt, and each hint, differ.
fn Search.branch(edit self, filling: Filling, blank: Size) {
  var choices = List<(F64, Filling)>()
  for letter in 0..alphabet {
    if not @crossword.allows(filling, blank, letter) { continue }
    next = @crossword.put(filling, blank, letter) catch dead_end {
      @trouble[dead_end.slot] += 1.0
      continue
    }

    choices.push((next.promise() + chance * @dice.float(), next))
  }

  if choices.is_empty() {
    for slot in @crossword.slots_through(blank) { @trouble[slot] += 1.0 }
  }

  choices.sort_by(choice => choice.0)
  for (_, next) in take choices { @untried.push(next) }
}

fn Search.offer(edit self, filling: Filling) {
  require @found.size < most_hints

  beams = @crossword.beams(filling)
  @found.push(
    Hint.checked(@question, beams[marked], beams[1..]) else panic("the search broke a rule")
  )

  @steps_left = 0
  @patience = first_patience
  var start = @start else return
  @start = none
  @crossword.rule_out(edit start, marked, beams[marked].word) catch _ { return }
  @start = start
}
