fn line_names(ends: Str) -> Text? {
  [a, b] = squares_named(ends) else panic("a line has two ends")
  (try line_between(a, b)).squares().map(square => square.name()).join(" ")
}

expect Square { x: 0, y: 7 }.name() == "A1"
expect square_named("K8") == Square { x: 10, y: 0 }
expect square_named("L1") is none
expect Set.of(squares).size == 88

test "a line reads left to right, or downward, whichever end comes first" {
  expect line_names(each("A1 C1", "C1 A1")) == "A1 B1 C1"
  expect line_names(each("B2 B4", "B4 B2")) == "B4 B3 B2"
  expect line_names(each("A1 C3", "C3 A1")) == "A1 B2 C3"
  expect line_names(each("I8 K6", "K6 I8")) == "I8 J7 K6"
}

test "there's no line to the same square, or at another angle" {
  expect line_names(each("A1 A1", "A1 B3", "A1 D2")) is none
}

test "a line ends at the two squares that it was drawn between" (a: Square, b: Square) {
  line = line_between(a, b) else return
  expect (line.start, line.end()) == (a, b) or (line.start, line.end()) == (b, a)
}
