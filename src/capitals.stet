// Gives a new spelling the capitals of the word that it replaces.
//
// A word of several letters shows whether it's in all capitals. A lone capital such as "À" doesn't,
// since it may just begin a sentence. So an elision and a merge each look further for that one.
import unicode
import ./sentence { Word }
import ./spelling { starts_with_capital }

// What the capitals of one sentence go by.
pub type Capitals {
  read: [Word],
  // For each word, whether there's no lower-case letter between the barriers on either side of it.
  is_among_capitals: List<Bool>,
}

// `read` has the sentence's words before any has changed.
pub fn Capitals.of(read: [Word]) -> Capitals {
  var is_among_capitals = List<Bool>(), has_lower_case = false
  for at, word in read {
    has_lower_case = has_lower_case or word.text.chars.any(is_lower_case)
    if word.gap is :barrier or at == read.size - 1 {
      is_among_capitals.grow_to(at + 1, not has_lower_case)
      has_lower_case = false
    }
  }

  Capitals { read, is_among_capitals }
}

// Spells the form that `word` elides to. A lone capital only goes to all capitals in a headline.
// The next word can't show that by itself, since it may be an acronym, as in "Ed ENI ha risposto".
pub fn Capitals.spell_elided(self, form: Str, word: Word, next: Word) -> Text {
  if not is_lone_capital(word.text) { return with_capitals_of(form, word.text) }

  is_headline = @is_among_capitals[word.from] and is_all_capitals(@text_as_read(next))
  if is_headline { unicode.upper(form) } else { capitalized(form) }
}

// Spells the form that two words merge to. The first decides, unless it's a lone capital, or was
// one before it elided. Then the second does, whatever is around them.
pub fn Capitals.spell_merged(self, form: Str, first: Word, second: Word) -> Text {
  if not (is_lone_capital(first.text) or is_lone_capital(@text_as_read(first))) {
    return with_capitals_of(form, first.text)
  }

  if is_all_capitals(@text_as_read(second)) { unicode.upper(form) } else { capitalized(form) }
}

// Once "LO" has become "L'", it no longer shows that it was all capitals.
fn Capitals.text_as_read(self, word: Word) -> Str {
  if word.to == word.from + 1 { @read[word.from].text } else { word.text }
}

fn with_capitals_of(form: Str, word: Str) -> Text {
  if not starts_with_capital(word) { return form }
  if is_all_capitals(word) { unicode.upper(form) } else { capitalized(form) }
}

fn capitalized(form: Str) -> Text {
  var rest = form
  initial = rest.next_char() else return form
  "{unicode.title_char(initial)}{rest}"
}

fn is_lone_capital(word: Str) -> Bool { starts_with_capital(word) and letter_count(word) == 1 }

fn is_all_capitals(word: Str) -> Bool { letter_count(word) > 1 and unicode.upper(word) == word }

fn letter_count(word: Str) -> Int {
  var count = 0
  for char in word.chars {
    if unicode.is_upper(char) or unicode.is_lower(char) { count += 1 }
  }

  count
}

// `unicode.is_lower` would also count the º of "1º", which a headline keeps.
fn is_lower_case(char: Char) -> Bool { unicode.category(char) == :lowercase_letter }
