// What a neighbor says when he's asked for a word.
import runs { race }
import worker
import ./grid { Line }
import ./hints { Question, most_hints }
import ./lookahead { Advice, Search }
import ./spelling
import ./yard

const thinking_time = 2s

// A drag marks many lines in passing, and each search would start a worker.
const pause = 60ms
const steps_at_a_time = 100

pub view Suggestions(line: Line, on.pick: Text) {
  if yard.open_lines.is_empty() {
    <Fitting line={line} on.pick={on.pick(value)}/>
  } else {
    <LookingAhead
      question={Question { frame: yard.laid, open_lines: yard.open_lines, line }}
      on.pick={on.pick(value)}
    />
  }
}

view Fitting(line: Line, on.pick: Text) {
  live fitting = spelling.fitting_words(yard.laid, line)
  live count = min(@fitting.size, most_hints)

  if @count == 0 { <NothingFits/> }
  for i in 0..@count {
    // They're spread through the list, or they'd all begin with A.
    word = @fitting[i * @fitting.size / @count]
    <button class="small suggestion" on.click={on.pick(word)}>{word}</button>
  }
}

view LookingAhead(question: Question, on.pick: Text) {
  var so_far = Advice.unsure

  // Advice is only shown for the question that it answers.
  var answered: Question? = none

  task think {
    restart on question

    @answered = none
    @so_far = :unsure
    await race(() => await search(question), () => await sleep(thinking_time))
    @answered = question
  }

  fn search(asked: Question) {
    await sleep(pause)
    var kept = await worker.keep(() => Search.of(asked)) else return
    loop {
      (advice, is_settled) = await kept.run((edit it) => {
        it.think(steps_at_a_time)
        (it.advice(), it.is_settled())
      })

      @so_far = advice
      if is_settled { return }
    }
  }

  if @answered != question {
    <em>"“Let me think…”"</em>
  } else {
    match @so_far {
      :nothing_fits => <NothingFits/>
      :cannot_finish => <em>"“Words fit, but then the rest can't be finished.”"</em>
      :unsure => <em>"“I'm not sure. I haven't found a way to finish.”"</em>
      :offers(found) => {
        for hint in found key hint.beam.word {
          <button class="small suggestion" on.click={on.pick(hint.beam.word)}>
            {hint.beam.word}
          </button>
        }
      }
    }
  }
}

view NothingFits() {
  <em>"“Nothing fits there. Try another line.”"</em>
}
