// Returns the text with a # in place of each letter that's recognized.
fn masked(known: Phrases, text: Str) -> Text {
  chars = text.char_list()
  is_known = known.recognize(chars)
  Text.from_chars(List.filled_by(chars.size, at => if is_known[at] { '#' } else { chars[at] }))
}

fn phrases_in(text: Str) -> Phrases { of(text.char_list()) }

test "recognizes five words or so, through changes of case, commas and wrapping" {
  known = phrases_in("He kept the good tobacco under the counter for friends.")
  expect masked(known, "So Dad hid THE GOOD, tobacco\nunder the counter now")
    == "So Dad hid ### ####, #######\n##### ### ####### now"
  expect masked(known, "I never liked the good tobacco") == "I never liked the good tobacco"
}

test "a phrase is exactly 24 letters" {
  known = phrases_in("abcdefghijklmnopqrstuvwxyz")
  expect masked(known, "0bcdefghijklmnopqrstuvwxy0") == "0{"#".repeat(24)}0"
  expect masked(known, "0bcdefghijklmnopqrstuvwx0") == "0bcdefghijklmnopqrstuvwx0"
}

test "a short sentence or line is recognized only whole" {
  known = phrases_in("We left. It rained.\n\ntea\nsoft soap")
  expect masked(known, "It rained. We left early.") == "## ######. We left early."
  expect masked(known, "soft soap\nsoap\ntea") == "#### ####\nsoap\n###"
}

test "a phrase doesn't reach into the next sentence" {
  known = phrases_in("Mother did the accounts on Sundays. The war came.")
  expect masked(known, "Mother did the accounts on Sundays. The shop shut.")
    == "###### ### ### ######## ## #######. The shop shut."
}

test "every letter of a text is recognized in that text" (text: Text) {
  chars = text.char_list()
  expect of(chars).recognize(chars) == chars.map(char => prose.is_letter(char))
}

test "a phrase stays until each occurrence has been removed" {
  var known = phrases_in("We left. It rained. We left.")
  known.remove("It rained. We left. Unknown.".char_list())
  expect masked(known, "We left. It rained.") == "## ####. It rained."
}
