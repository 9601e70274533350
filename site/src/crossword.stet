// Some lines that are to be spelled together from what's left of a pile, a square at a time.
import ./frame { Beam, Frame }
import ./grid { Line, Square }
import ./spelling

pub const alphabet = 26

// A letter's place in the alphabet.
pub type Letter = Int where 0 <= it < alphabet

// One bit for each of a slot's words. Unlike a BitSet's, these numbers are quick in a browser.
type Bits = List<u32>

data Slot {
  line: Line,
  // Those that could be laid if there were no other lines.
  words: List<Text>,
  // The line's empty squares, as places in the crossword's list of them.
  blanks: List<Int>,
  // `having[i][letter]` is the words that put that letter in the line's blank number i.
  having: List<List<Bits>>,
  // `within[letter][n]` is the words that take no more than n of that letter from the pile. It
  // stops where that would be all of them.
  within: List<List<Bits>>,
}

pub type Crossword { slots: List<Slot>, blanks: List<Square>, pile: List<Size> }

// The words that one slot could still have.
data Options { bits: Frozen<Bits>, count: Int }

// Some of the blanks filled in. A word is only dropped from `options` if it clashes with them, or
// the pile can't supply it. So a slot with no options is a certain dead end.
pub type Filling { letters: List<Letter?>, left: List<Size>, options: List<Options> }

// A slot has been left with no word.
pub data DeadEnd { slot: Size }

pub fn Crossword.of(frame: Frame, lines: [Line]) -> Crossword {
  blanks = grid.squares.filter(it => not frame.covers(it) and lines.any(line => line.covers(it)))
  Crossword {
    slots: lines.map(line => slot_for(frame, line, blanks)),
    blanks,
    pile: List.filled_by(alphabet, letter => Size(frame.left('A' + u8(letter)))),
  }
}

// Returns none if a line has no word at all, or there are more blanks than letters.
pub fn Crossword.start(self) -> Filling? {
  if @blanks.size > @pile.sum() or @slots.any(slot => slot.words.is_empty()) { return none }
  Filling {
    letters: List.filled(@blanks.size, none),
    left: @pile,
    options: @slots.map(slot => options_of(bits_where(slot.words, _ => true))),
  }
}

// The empty blank whose slots have the fewest words for their weights, or none if all are filled.
pub fn Crossword.tightest_blank(self, filling: Filling, weights: [F64]) -> Size? {
  var pressure = List.filled(@blanks.size, 0.0)
  for index, slot in @slots {
    for blank in slot.blanks {
      pressure[blank] += weights[index] / F64(filling.options[index].count)
    }
  }

  List
    .filled_by(@blanks.size, blank => Size(blank))
    .filter(blank => filling.letters[blank] is none)
    .max_by(blank => pressure[blank])
}

pub fn Crossword.slots_through(self, blank: Size) -> List<Int> {
  List.filled_by(@slots.size, index => Int(index)).filter(index => @slots[index].blanks.has(blank))
}

// Whether each slot through a blank still has a word that puts a letter there.
pub fn Crossword.allows(self, filling: Filling, blank: Size, letter: Letter) -> Bool {
  for index, slot in @slots {
    place = slot.blanks.find(blank) else continue
    if not overlap(filling.options[index].bits, slot.having[place][letter]) { return false }
  }

  true
}

pub fn Crossword.put(self, filling: Filling, blank: Size, letter: Letter) -> Filling fails DeadEnd {
  require filling.left[letter] > 0

  var next = copy filling
  next.letters[blank] = letter
  next.left[letter] -= 1
  for index, slot in @slots {
    if slot.blanks.find(blank) is some(place) {
      next.narrow(index, slot.having[place][letter])
    } else {
      allowance = next.left[letter] + slot.blanks.count(own => next.letters[own] == letter)
      if slot.within[letter].get(allowance) is some(fitting) { next.narrow(index, fitting) }
    }
  }

  next
}

// The beams of a filling that has no empty blank, in the order of the lines.
pub fn Crossword.beams(self, filling: Filling) -> List<Beam> {
  List.filled_by(@slots.size, index => {
    (slot, bits) = (@slots[index], filling.options[index].bits)
    group = bits.find_where(it => it != 0) else panic("every slot has a word")
    Beam { word: slot.words[32 * group + bits[group].trailing_zeros()], line: slot.line }
  })
}

pub fn Crossword.rule_out(self, edit filling: Filling, slot: Size, word: Str) fails DeadEnd {
  filling.narrow(slot, bits_where(@slots[slot].words, other => other != word))
}

// The logarithm of how many ways there would be to finish, if the slots didn't affect each other.
pub fn Filling.promise(self) -> F64 { @options.sum(options => F64(options.count).ln()) }

fn Filling.narrow(edit self, slot: Size, allowed: [u32]) fails DeadEnd {
  bits = @options[slot].bits
  @options[slot] = options_of(List.filled_by(bits.size, i => bits[i] & allowed[i]))
  if @options[slot].count == 0 { fail DeadEnd { slot } }
}

fn slot_for(frame: Frame, line: Line, all_blanks: [Square]) -> Slot {
  fitting = spelling.fitting_words(frame, line)
  places = line.squares().filter(it => all_blanks.has(it)).filter_map(it => line.index_of(it))
  (no_word, every_word) = (bits_where(fitting, _ => false), bits_where(fitting, _ => true))
  var having = List.filled(places.size, List.filled(alphabet, no_word))
  var within = List.filled(alphabet, List<Bits>())
  for index, word in fitting {
    (group, bit) = (index / 32, u32(1) << (index % 32))
    for i, place in places {
      letter = word[place] - 'A'
      having[i][letter][group] |= bit
      earlier = places[..i].count(other => word[other] == word[place])
      if within[letter].size == earlier { within[letter].push(copy every_word) }
      within[letter][earlier][group] &= ~bit
    }
  }

  blanks = places.filter_map(place => all_blanks.find(line.square(place)))
  Slot { line, words: fitting, blanks, having, within }
}

fn bits_where(listed: [Text], is_in: fn(Str) -> Bool) -> Bits {
  var bits = List.filled(listed.size.ceil_div(32), u32(0))
  for index, word in listed {
    if is_in(word) { bits[index / 32] |= u32(1) << (index % 32) }
  }

  bits
}

fn options_of(take bits: Bits) -> Options {
  count = bits.sum(it => it.count_ones())
  Options { bits: Frozen.of(bits), count }
}

fn overlap(a: [u32], b: [u32]) -> Bool {
  for i in 0..a.size {
    if a[i] & b[i] != 0 { return true }
  }

  false
}
