// A building's tiles: those that the neighbors brought, but for one that may have been traded.
import ./frame { Frame }

pub type Capital = u8 where 'A' <= it <= 'Z'
pub data Trade { given: Capital, got: Capital } where given != got

pub type Refusal = already_traded | same_letter | none_left
pub data InUse { letter: Capital }

pub type Pile { pub readonly brought: Text, pub readonly letters: Text, pub readonly trade: Trade? }
  claim @letters.size == @brought.size
  claim if @trade is some(trade) { @brought.bytes.has(trade.given) } else { @letters == @brought }
  claim if @trade is some(trade) {
    every letter: u8 {
      tiles(@letters, letter) == tiles(@brought, letter) + gain(trade, letter)
    }
  }
  claim if @trade is not none {
    every i in 1..@letters.size { @letters[i - 1] <= @letters[i] }
  }

spec fn tiles(letters: Str, letter: u8) -> Int { letters.bytes.count(other => other == letter) }

spec fn gain(trade: Trade, letter: u8) -> Int {
  if letter == trade.got { 1 } else if letter == trade.given { -1 } else { 0 }
}

pub fn Pile.new(brought: Str) -> Pile { Pile { brought, letters: brought, trade: none } }

// `frame` is what has been built from this pile so far.
pub fn Pile.make_trade(edit self, given: Capital, got: Capital, frame: Frame) fails Refusal {
  require frame.pile == @letters
  claim succeeds == (old @trade is none and given != got and frame.left(given) > 0)
  claim if fails { self == old self } else { @trade == Trade { given, got } }
  claim @brought == old @brought

  // No beam is left without its tiles.
  claim frame.can_be_spelled_from(@letters)

  if @trade is not none { fail Refusal.already_traded }
  if given == got { fail Refusal.same_letter }
  if frame.left(given) == 0 { fail Refusal.none_left }

  var letters: List<u8> = @letters.bytes
  letters[letters.find(given) else panic("a tile that's left is in the pile")] = got
  @letters = letters.sorted().utf8() else panic("a tile is one byte")
  @trade = Trade { given, got }
}

pub fn Pile.trade_back(edit self, frame: Frame) fails InUse {
  require frame.pile == @letters
  claim fails == (old @trade is some(trade) and frame.left(trade.got) == 0)
  claim self == if fails { old self } else { Pile(old @brought) }
  claim frame.can_be_spelled_from(@letters)

  if @trade is some(trade) and frame.left(trade.got) == 0 { fail InUse { letter: trade.got } }
  self = Pile(@brought)
}

// Whether a tile is the one that was got. A letter's tiles are used up from the right, so this one
// is left for as long as it can be traded back.
pub fn Pile.is_new(self, index: Size) -> Bool {
  @trade is some(trade) and @letters.bytes.find(trade.got) == index
}

// Says why a trade can't be made, or returns none if it can.
pub fn Pile.objection(self, given: Capital, got: Capital, frame: Frame) -> Text? {
  require frame.pile == @letters

  var changed = copy self
  changed.make_trade(given, got, frame) catch refusal {
    return match refusal {
      :already_traded => "This building has had its trade."
      :same_letter => "That's {Char(given)} for {Char(got)}. Ask for a different letter."
      :none_left => "There's no {Char(given)} in the pile."
    }
  }

  none
}

// Says why the trade can't be undone, or returns none if it can.
pub fn Pile.objection_to_trading_back(self, frame: Frame) -> Text? {
  require frame.pile == @letters

  var changed = copy self
  changed.trade_back(frame) catch in_use {
    return "There's no {Char(in_use.letter)} left to give back. Take down a beam that has one."
  }

  none
}
