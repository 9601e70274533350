import ./helpers

fn pegs_in(frame: Str, stones: Str = "") -> List<Text> {
  find(helpers.beams(frame).map(beam => beam.line), grid.squares_named(stones)).map(peg => {
    into = if peg.other is some(other) { "{other}" } else { "stone" }
    "{peg.square.name()} {peg.beam}-{into}"
  })
}

expect pegs_in("OAK A1 C3, KEG C3 E1", "A1 E1 G1") == ["A1 0-stone", "E1 1-stone", "C3 1-0"]

test "beams that only touch or pass each other aren't pegged" {
  expect pegs_in("OAK A1 C1, KEG D1 F1").is_empty()
  expect pegs_in("OAK A1 C1, OAK A2 C2").is_empty()
  expect pegs_in("NOON A1 D4, NOON A4 D1").is_empty()
}

test "an overlap has a peg in each square that's shared" {
  expect pegs_in("POST A1 D1, STUD C1 F1") == ["C1 1-0", "D1 1-0"]
}

test "three beams in one square are all joined" {
  expect pegs_in("BAR A3 C3, BOX A3 A1, BED A3 C1") == ["A3 1-0", "A3 2-0", "A3 2-1"]
}
