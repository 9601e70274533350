test "the list is large, in order, and all in capitals" {
  expect all.size > 12_000
  for i in 1..all.size { expect all[i - 1] < all[i] }
  expect all.all(word => 3 <= word.size <= 7 and word.bytes.all(letter => letter is 'A'..='Z'))
}

test "every word in the list is found" { expect all.all(word => is_listed(word)) }

test "regular endings are spelled as English spells them" {
  right = "BARNS BOXES PONIES DAYS EPOCHS PEGGED RAISED CARRIED SAWED HAULED QUIPPED OPENED"
    + " TYING RAISING HOEING SAGGING BIGGEST EASIER WIDEST BUILT HEWN LOCHS"
  for word in right.words() { expect is_listed(word) }

  wrong = "BOXS PONYS DAIES PEGED RAISEED SAWWED HAULLED TIEING HOING BUILDED LOCHES"
  for word in wrong.words() { expect not is_listed(word) }
}

test "a word is listed along with the forms that are made from it" {
  for word in "MICE MOUSE ELVES ELF ALGAE ALGA".words() { expect is_listed(word) }
}

test "scraps, short words and long words aren't listed" {
  expect not is_listed(each("", "AT", "BAR N", "barn", "ZZZZ", "BUILDING"))
}
