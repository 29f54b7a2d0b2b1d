// What words are made of, and how they're compared.
import unicode

// Comes before a superscript or a subscript in a word, so that "M<sup>e</sup>" is "M^e" and not
// "Me".
pub const script_mark: Ascii = '^'

// How a word starts when it's spoken, which its spelling doesn't always show.
pub type Sound = vowel | consonant

pub fn is_apostrophe(char: Char) -> Bool { char is '\'' | '’' | 'ʼ' }

pub fn ends_in_apostrophe(word: Str) -> Bool {
  word.ends_with("'") or word.ends_with("’") or word.ends_with("ʼ")
}

// Letters, digits and combining accents. Unicode counts one of the apostrophes as a letter.
pub fn is_alphanumeric(char: Char) -> Bool {
  if unicode.is_letter(char) { return not is_apostrophe(char) }
  unicode.category(char) is :decimal_number | :nonspacing_mark | :spacing_mark
}

// Two spellings are the same word if their keys are equal. A key ignores case, the style of an
// apostrophe or a hyphen, and how accents are encoded. It keeps the accents, since "à" isn't "a".
pub fn key_of(word: Str) -> Text {
  if word.is_ascii() { return word.lower_ascii() }
  unicode.nfc(unicode.fold_full(unicode.nfd(word)))
    .replace("’", "'")
    .replace("ʼ", "'")
    .replace("\u{2010}", "-")
    .replace("\u{2011}", "-")
}

pub spec fn initial_of(word: [u8]) -> Char? {
  if word.size == 0 or not utf8_whole(word, 0) { return none }
  Char.of(try u32.of(utf8_point(word, 0)))
}

pub fn starts_with_capital(word: Str) -> Bool {
  claim result == (initial_of(word) is some(first) and unicode.is_upper(first))

  var rest = word
  rest.next_char() is some(initial) and unicode.is_upper(initial)
}

// Whether `text` is a single word, such as "de", "dell'" or "într-o".
pub fn is_one_word(text: Str) -> Bool {
  key = key_of(text)
  key.trim_suffix("'")
    .split('-')
    .all(part => not part.is_empty() and part.char_list().all(is_alphanumeric))
}
