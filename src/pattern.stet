// A word in one of the rules' lists: either a whole word, or with a final * the start of one.
import unicode
import ./spelling

pub type Pattern { key: Text, is_prefix: Bool }

pub fn parse(text: Str) -> Pattern? {
  stem = text.trim_suffix("*")
  if not spelling.is_one_word(without_joints(stem)) { return none }
  Pattern { key: spelling.key_of(stem), is_prefix: text.ends_with("*") }
}

// Leaves out each middle dot or & that's between letters, as in "il·lusió" and "H&M". An entry may
// have those, since it's never written into a sentence.
fn without_joints(word: Str) -> Text {
  chars = word.char_list()
  var kept = ""
  for at, char in chars {
    is_joint = char is '·' | '&' and is_letter(chars.get(at - 1)) and is_letter(chars.get(at + 1))
    if not is_joint { kept.push_char(char) }
  }

  kept
}

// An accent that's encoded separately is part of its letter.
fn is_letter(char: Char?) -> Bool {
  char is some(found)
    and spelling.is_alphanumeric(found)
    and unicode.category(found) != :decimal_number
}

pub spec fn Pattern.is_exactly(self, word_key: Str) -> Bool { @key == word_key and not @is_prefix }

// What `matches` has to answer. It's written separately, so that a slip can't change both.
pub spec fn Pattern.covers(self, word_key: Str) -> Bool {
  (base, script) = word_key.cut(spelling.script_mark)
  @covers_as_spelled(word_key) or script is some(end) and @covers_as_spelled(base + end)
}

spec fn Pattern.covers_as_spelled(self, word_key: Str) -> Bool {
  rest = word_key.strip_prefix(@key) else return false
  goes_on = spelling.initial_of(rest) is some(char) and spelling.is_alphanumeric(char)
  cuts_double_l = @key.size > 0 and word_key.bytes[@key.size - 1..].starts_with("l·l")
  @is_prefix or not (goes_on or cuts_double_l)
}

pub spec fn Pattern.covers_whole(self, word_key: Str) -> Bool {
  @covers(word_key) and (@is_prefix or not word_key.starts_with(@key + "-"))
}

pub spec fn Pattern.fit(self) -> (Size, Bool) { (@key.size, not @is_prefix) }

// A superscript may be a note, as in "Havre^1", or the end of the word, as in "IV^e".
pub fn Pattern.matches(self, word_key: Str) -> Bool {
  claim result == @covers(word_key)

  if @matches_as_spelled(word_key) { return true }
  (base, some(script)) = word_key.cut(spelling.script_mark) else return false
  @matches_as_spelled(base + script)
}

// A whole word also matches the first part of a compound, as "haute" does in "Haute-Savoie". The
// dot of Catalan's "l·l" is part of the spelling, and makes no compound.
fn Pattern.matches_as_spelled(self, word_key: Str) -> Bool {
  claim result == @covers_as_spelled(word_key)

  var rest = word_key.strip_prefix(@key) else return false
  if @is_prefix { return true }
  if @key.ends_with("l") and rest.starts_with("·l") { return false }
  not (rest.next_char() is some(char) and spelling.is_alphanumeric(char))
}

// Like `matches`, but "en" doesn't match "en-tête". "il" still matches "il/elle" and "il(s)".
pub fn Pattern.matches_whole(self, word_key: Str) -> Bool {
  claim result == @covers_whole(word_key)

  is_compound = word_key.strip_prefix(@key) is some(rest) and rest.starts_with("-")
  @matches(word_key) and (@is_prefix or not is_compound)
}

// How closely the best of the patterns fits a word, or none if none matches it. A longer pattern is
// closer, and a whole word is closer than a prefix of the same length.
pub fn closest_fit(patterns: [Pattern], word_key: Str) -> (Size, Bool)? {
  claim every entry in patterns {
    if entry.covers(word_key) { result is some(best) and best >= entry.fit() }
  }

  claim if result is some(best) {
    any entry in patterns { entry.covers(word_key) and entry.fit() == best }
  }

  // A word's own entry fits as closely as any could.
  claim if result is some((size, _)) { size <= word_key.size }
  claim if patterns.any(entry => entry.is_exactly(word_key)) {
    result is some((size, is_whole)) and size == word_key.size and is_whole
  }

  patterns
    .filter(pattern => pattern.matches(word_key))
    .map(pattern => (pattern.key.size, not pattern.is_prefix))
    .max()
}
