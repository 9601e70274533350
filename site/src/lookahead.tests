import ./frame { Beam, Frame }
import ./grid { Line, Square }
import ./helpers { line, lines }
import ./judgment { Judgment }
import ./plans { Plan }
import ./sketch { Sketch }
import ./words

fn settled(question: Question) -> Advice {
  var search = Search.of(question)
  search.think(1_000_000)
  search.advice()
}

fn offered(advice: Advice) -> List<Text> {
  if advice is :offers(found) { found.map(hint => hint.beam.word) } else { [] }
}

// The slow model: each way to lay a word on a line, by the frame's own rules.
fn ways_to_lay(frame: Frame, along: Line, listed: [Text]) -> List<Frame> {
  listed.filter(word => word.size == along.size).filter_map(word => {
    var next = copy frame
    next.lay(Beam { word, line: along }) catch _ { return none }
    next
  })
}

fn can_finish(frame: Frame, sketch: Sketch, listed: [Text]) -> Bool {
  along = sketch.open_lines(frame).first() else return true
  ways_to_lay(frame, along, listed).any(next => can_finish(next, sketch, listed))
}

// The corner is small, so that lines often cross, overlap and cover each other.
fn short_line(edit dice: Rng) -> Line {
  loop {
    [a, b] = List.filled_by(2, _ => Square { x: dice.below(4), y: dice.below(3) }) else continue
    if grid.line_between(a, b) is some(found) and found.size >= 3 { return found }
  }
}

test "the advice is what trying every word gives" {
  set_time_limit(120s)
  var dice = random.new(each(0..4)), kinds = Set<Text>()
  for round in 0..60 {
    pile = dice.sample("AAEEIOSSTTRNLDPB".bytes, 6 + round % 3).utf8_lossy()
    listed = words.all.filter(word => {
      word.size <= 4
        and word.bytes.all(it => word.bytes.count(c => c == it) <= pile.bytes.count(c => c == it))
    })

    var frame = Frame(pile)
    if round % 2 == 0 {
      frame = dice.choice(ways_to_lay(frame, short_line(edit dice), listed)) else frame
    }

    sketch = Sketch.of(List.filled_by(1 + dice.below(3), _ => short_line(edit dice)))
    along = short_line(edit dice)
    ways = ways_to_lay(frame, along, listed)
    good = ways
      .filter(next => can_finish(next, sketch, listed))
      .map(next => next.beams[frame.beams.size].word)

    // With so little patience, it has to start over many times.
    var search = Search.of(Question { frame, open_lines: sketch.open_lines(frame), line: along })
    search.patience = 1
    while not search.is_settled() {
      expect search.advice() is :unsure | :offers(_)
      search.think(3)
    }

    advice = search.advice()
    expect (advice is :nothing_fits) == ways.is_empty()
    expect (advice is :cannot_finish) == (good.is_empty() and not ways.is_empty())
    expect offered(advice).all(word => good.has(word))
    expect Set.of(offered(advice)).size == min(good.size, 6)
    kinds.add(
      if ways.is_empty() { "no word" } else { "{good.size.ceil_div(6).clamp(0, 2)} helpings" }
    )
  }

  expect kinds.size == 4
}

test "hints that are taken in any order finish every building, within a few steps each" {
  set_time_limit(120s)
  plan = Plan.all[each(0..Plan.all.size)]
  var dice = random.new(1)
  for _ in 0..5 {
    var open_lines = helpers.beams(helpers.solution(plan)).map(beam => beam.line)
    var frame = Frame(plans.letters_for(plan))
    dice.shuffle(edit open_lines)
    for index, along in open_lines {
      var search = Search.of(Question { frame, open_lines: open_lines[index..], line: along })
      search.think(1000)
      expect search.is_settled()
      frame.lay((dice.choice(search.found) else panic("there's always a hint")).beam)
    }

    expect Judgment.of(plan, frame)?.stands() == true and frame.letters_used() <= plan.par
  }
}

test "a sketch that needs more letters than the pile has is settled at once" {
  frame = Frame(plans.letters_for(:hen_coop))
  search = Search.of(Question { frame, open_lines: lines("A8 F8, A7 F7"), line: line("A6 E6") })
  expect search.is_settled() and search.advice() is :cannot_finish
}

test "a sketch can take the very last letter" {
  frame = Frame(plans.letters_for(:hen_coop))
  question = Question { frame, open_lines: lines("A8 F8, A7 F7"), line: line("A6 D6") }
  expect offered(settled(question)).size == 6
}

test "many words fit a line, though few or none leave a way to finish" {
  shed = Frame.of(plans.letters_for(:woodshed), Plan.woodshed.head_start())
  expect spelling.fitting_words(shed, line("D1 H5")).size == 13
  expect offered(settled(Question {
    frame: shed,
    open_lines: lines("D1 H5, D3 H3"),
    line: line("D1 H5"),
  })) == ["DOTES"]

  bridge = Frame.of(plans.letters_for(:bridge), helpers.beams("BOARD B5 F5"))
  open_lines = lines("D5 J5, H5 K2, I6 I4, A2 D5")
  expect spelling.fitting_words(bridge, line("A2 D5")).size == 24
  expect settled(Question { frame: bridge, open_lines, line: line("A2 D5") }) is :cannot_finish
}
