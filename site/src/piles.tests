import ./helpers
import ./plans { Plan }

const hen_coop = "ACDEEFILNOOPRSTU"

fn traded(brought: Str, given: Capital, got: Capital) -> Pile {
  var pile = Pile(brought)
  pile.make_trade(given, got, Frame(brought))
  pile
}

fn new_places(pile: Pile) -> List<Size> {
  List.filled_by(pile.letters.size, index => Size(index)).filter(index => pile.is_new(index))
}

test "a trade swaps one tile, keeps the pile in order, and marks one tile" {
  (given, got, letters, place) = each(
    (Capital('U'), Capital('B'), "ABCDEEFILNOOPRST", 1),
    ('E', 'T', "ACDEFILNOOPRSTTU", 13),
    ('A', 'Z', "CDEEFILNOOPRSTUZ", 15),
    ('U', 'A', "AACDEEFILNOOPRST", 0),
  )
  pile = traded(hen_coop, given, got)
  expect pile.letters == letters and new_places(pile) == [place]
}

test "every pile is brought in order, in capitals, with no tile marked" {
  pile = Pile(plans.letters_for(each(Plan.all)))
  expect pile.letters.bytes == pile.letters.bytes.sorted() and new_places(pile).is_empty()
  expect pile.letters.bytes.all(letter => letter is 'A'..='Z')
}

test "a trade that's refused says why" {
  (pile, frame) = (Pile(hen_coop), Frame.of(hen_coop, helpers.beams("CURE C1 F4")))
  expect pile.objection('A', 'A', frame) == "That's A for A. Ask for a different letter."
  expect pile.objection('B', 'A', frame) == "There's no B in the pile."
  expect pile.objection('U', 'B', frame) == "There's no U in the pile."
  expect pile.objection('E', 'B', frame) is none

  once = traded(hen_coop, 'U', 'B')
  expect once.objection('C', 'W', Frame(once.letters)) == "This building has had its trade."
}

test "a trade can be undone for as long as a tile with the new letter is left" {
  var pile = traded(hen_coop, 'E', 'T')
  var frame = Frame.of(pile.letters, helpers.beams("SOIL A8 D8, TOP A7 C7, CUT A6 C6"))
  expect pile.objection_to_trading_back(frame)
    == "There's no T left to give back. Take down a beam that has one."

  frame.take_down(helpers.beam("CUT A6 C6"))
  expect pile.objection_to_trading_back(frame) is none
  pile.trade_back(frame)
  expect pile == Pile(hen_coop)
}
