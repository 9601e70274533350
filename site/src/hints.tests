import ./helpers { beam, beams, line, lines }
import ./plans { Plan }

fn asked(open_lines: Str, marked: Str) -> Question {
  frame = Frame.of(plans.letters_for(:woodshed), Plan.woodshed.head_start())
  Question { frame, open_lines: lines(open_lines), line: line(marked) }
}

test "a word is only a hint with an ending that spells every open line by the rules" {
  question = asked("D1 H5, D3 H3", "D1 H5")
  expect Hint.checked(question, beam("DOTES D1 H5"), beams("ASTIR D3 H3")) is not none
  expect Hint.checked(question, beam("DOTES D1 H5"), []) is none
  expect Hint.checked(question, beam("DOLTS D1 H5"), beams("ASTIR D3 H3")) is none
  expect Hint.checked(question, beam("ASTIR D3 H3"), beams("DOTES D1 H5")) is none

  // The pile has only one T left.
  expect Hint.checked(asked("A8 C8", "A6 C6"), beam("HOT A6 C6"), beams("NET A8 C8")) is none
}

test "a line that the marked one covers needs no word, but a longer one still does" {
  expect asked("A8 C8, A7 C7", "A8 E8").rest() == lines("A7 C7")
  expect asked("A8 E8", "A8 C8").rest() == lines("A8 E8")
}
