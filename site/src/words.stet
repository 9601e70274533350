// The built-in word list. The files in words/ hold stems, and their regular endings are added here.

pub const shortest = 3
pub const longest = 7

const nouns: Str = embed "words/nouns.txt"
const verbs: Str = embed "words/verbs.txt"
const adjectives: Str = embed "words/adjectives.txt"

// These verbs have irregular past tenses, which are among the words that take no endings.
const strong_verbs: Str = embed "words/strong-verbs.txt"
const others: Str = embed "words/others.txt"

// Every word, in capitals and in alphabetical order.
pub const all: List<Text> = spell_out()

// The build works this out, so that a proof can rely on it.
const is_in_order: Bool = rises(all)

pub fn is_listed(word: Str) -> Bool {
  claim result == all.has(word)

  prove is_in_order
  proof in_order_throughout(all)
  all.get(all.partition_point(listed => listed < word)) == word
}

fn rises(list: [Text]) -> Bool {
  claim if result {
    every i in 1..list.size { list[i - 1] < list[i] }
  }

  for i in 1..list.size {
    if list[i - 1] >= list[i] { return false }
  }

  true
}

proof fn in_order_throughout(list: [Text]) {
  require every i in 1..list.size { list[i - 1] < list[i] }
  claim every j in 0..list.size {
    every i in 0..j { list[i] < list[j] }
  }
}

fn spell_out() -> List<Text> {
  var forms = List<Text>()
  for stem in nouns.words() { forms.append([stem, with_s(stem)]) }
  for stem in verbs.words() {
    forms.append([stem, with_s(stem), with_ing(stem), with_e(stem, "d")])
  }

  for stem in strong_verbs.words() { forms.append([stem, with_s(stem), with_ing(stem)]) }
  for stem in adjectives.words() { forms.append([stem, with_e(stem, "r"), with_e(stem, "st")]) }
  for word in others.words() { forms.push(word) }

  var words = List<Text>()
  for form in forms.sorted() {
    word = form.upper_ascii()
    if shortest <= word.size <= longest and words.last() != word { words.push(word) }
  }

  words
}

fn with_s(stem: Str) -> Text {
  if ends_in_consonant_y(stem) { return with_e(stem, "s") }
  hisses = ["s", "x", "z", "sh", "ch"].any(ending => stem.ends_with(ending))
  if (hisses and stem is not ("epoch" | "loch")) or stem is "echo" | "veto" {
    "{stem}es"
  } else {
    "{stem}s"
  }
}

// Adds an "e" and then `rest`, as in -ed, -er and -est.
fn with_e(stem: Str, rest: Str) -> Text {
  if stem.ends_with("e") { return "{stem}{rest}" }
  if ends_in_consonant_y(stem) { return "{stem.first_bytes(stem.size - 1)}ie{rest}" }
  "{doubled(stem)}e{rest}"
}

fn with_ing(stem: Str) -> Text {
  if stem.strip_suffix("ie") is some(start) { return "{start}ying" }
  keeps_e = ["ee", "oe", "ye", "singe"].any(ending => stem.ends_with(ending))
  if not keeps_e and stem.strip_suffix("e") is some(start) { return "{start}ing" }
  "{doubled(stem)}ing"
}

// A stem doubles its last consonant if its only vowel comes just before that, as in "pegged".
fn doubled(stem: Str) -> Text {
  sounds = stem.replace("qu", "q")
  last = sounds[sounds.size - 1]
  is_short = sounds.bytes.count(is_vowel) == 1 and is_vowel(sounds[sounds.size - 2])
  if is_short and last is not ('w' | 'x' | 'y') { "{stem}{Char(last)}" } else { stem }
}

fn ends_in_consonant_y(stem: Str) -> Bool {
  stem.ends_with("y") and not is_vowel(stem[stem.size - 2])
}

fn is_vowel(letter: u8) -> Bool { letter is 'a' | 'e' | 'i' | 'o' | 'u' }
