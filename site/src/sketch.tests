import ./helpers { line, lines }

fn woodshed() -> Frame {
  Frame.of("BOARDEAMS", helpers.beams("BOARD D5 D1, BEAMS D5 H5"))
}

test "a line replaces all that it covers, and none that it only overlaps or crosses" {
  var sketch = Sketch.of(lines("A8 C8, B8 B6, C8 E8, E8 G8"))
  sketch.keep(line("A8 F8"), woodshed())
  expect sketch.lines == lines("B8 B6, E8 G8, A8 F8")
}

test "each refusal says why" {
  sketch = Sketch.of(lines("A8 E8"))
  expect sketch.objection(line(each("A8 E8", "B8 D8")), woodshed())
    == "The sketch already has that line, along A8 E8."
  expect sketch.objection(line(each("D5 D1", "D4 D2")), woodshed())
    == "There's already a beam along that line."
  expect sketch.objection(line("A1 K1"), woodshed()) == "No word is 11 letters long."
}

test "a line can run along two lines together, or past the end of a beam" {
  sketch = Sketch.of(lines("A8 C8, C8 E8"))
  expect sketch.objection(line(each("B8 D8", "D6 D1", "F5 I5")), woodshed()) is none
}

test "a thirteenth line is refused, unless it replaces one" {
  var sketch = Sketch()
  for row in 1..=6 {
    for kept in lines("A{row} C{row}, I{row} K{row}") { sketch.keep(kept, woodshed()) }
  }

  expect sketch.objection(line("A8 C8"), woodshed())
    == "A sketch has room for 12 lines. Rub one out first."
  sketch.keep(line("A6 D6"), woodshed())
  expect sketch.lines.size == 12
}

test "a line is open unless one beam covers all of it" {
  sketch = Sketch.of(lines("D4 D2, C5 H5, F5 H3"))
  expect sketch.open_lines(woodshed()) == lines("C5 H5, F5 H3")
  expect sketch.open_lines(Frame("")) == sketch.lines
}
