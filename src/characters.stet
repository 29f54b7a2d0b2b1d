// Sorts the characters around words: line endings, quotation marks and symbols.
import ./spelling

pub fn is_line_ending(char: Char) -> Bool { lines_ended(char, none) > 0 }

pub fn lines_ended(char: Char, next: Char?) -> Int {
  match char {
    '\n' | '\u{b}' | '\u{c}' | '\u{85}' | '\u{2028}' => 1
    '\r' => if next == '\n' { 0 } else { 1 }
    '\u{2029}' => 2  // The paragraph separator is as good as a blank line.
    else => 0
  }
}

pub type Opening = always | before_a_word | except_after_a_letter

// When a character opens a quotation, or none if it never does.
pub fn when_it_opens_quote(char: Char) -> Opening? {
  match char {
    '«' | '‹' | '“' | '„' | '\u{201f}' | '‚' | '⹂' | '「' | '『' | '\u{301d}' | '﹁' | '﹃' | '｢' =>
      :always
    '"' => :before_a_word                // It could also be a closing one.
    '‘' | '‛' => :except_after_a_letter  // It could also be in a name, such as "Sa‘id".
    else => none
  }
}

// The symbols keep "prends-le", "@le" and "lang=de" whole, so that no small word is found in them.
// With < and & among them, a new spelling can't complete a tag or a character reference.
pub fn is_word_character(char: Char) -> Bool {
  spelling.is_alphanumeric(char)
    or char is '-' | '\u{2010}' | '\u{2011}' | '_' | '/' | '\\' | '@' | '#' | '=' | '<' | '&'
}

// These are only part of a word if it goes on right after them, as in "novel·la" or "?q=tour+de".
pub fn is_inner_symbol(char: Char) -> Bool {
  is_in_address = char is '.' | ',' | ':' | ';' | '?' | '!' | '+' | '*' | '%' | '$' | '~' | '^'
    | '`' | '|' | '(' | ')' | '[' | ']' | '{' | '}'
  is_in_address or char is '·' | '•' | '‧' | '∙' | '⋅' | '⸱' | '・'
}
