// A word in a list of exceptions: either a whole word, or with a final * the start of one.
import ./spelling

pub type Pattern { key: Text, is_prefix: Bool }

pub fn parse(text: Str) -> Pattern? {
  stem = text.trim_suffix("*")
  if not spelling.is_one_word(stem) { return none }
  Pattern { key: spelling.key_of(stem), is_prefix: text.ends_with("*") }
}

pub spec fn Pattern.is_exactly(self, word_key: Str) -> Bool { @key == word_key and not @is_prefix }

// A whole word also matches the first part of a compound, as "haute" does in "Haute-Savoie".
pub fn Pattern.matches(self, word_key: Str) -> Bool {
  var rest = word_key.strip_prefix(@key) else return false
  @is_prefix or not (rest.next_char() is some(char) and spelling.is_alphanumeric(char))
}

// How closely the best of the patterns fits a word, or none if none matches it. A longer pattern is
// closer, and a whole word is closer than a prefix of the same length.
pub fn closest_fit(patterns: [Pattern], word_key: Str) -> (Size, Bool)? {
  // A word's own entry fits as closely as any could.
  claim if result is some((size, _)) { size <= word_key.size }
  claim if patterns.any(entry => entry.is_exactly(word_key)) {
    result is some((size, is_whole)) and size == word_key.size and is_whole
  }

  patterns
    .filter(pattern => pattern.matches(word_key))
    .map(pattern => (pattern.key.size, not pattern.is_prefix))
    .max()
}
