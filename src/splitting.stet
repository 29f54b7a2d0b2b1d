// Splits what a reader sees into words, and says what lies between two. Nothing here knows about
// pieces.
import ./characters { is_inner_symbol, is_word_character }
import ./markup { Glyph }
import ./spelling

// A word's glyphs are start..end, and the spaces right after it are end..spaces_end.
pub data Place { start: Size, end: Size, spaces_end: Size }

// What lies between a word and the next one, apart from formatting tags.
pub type Gap =
  | spaces   // There may be none, as after "l'".
  | quote    // An opening quotation mark.
  | barrier  // A blank line, a tag such as <br>, or the end of the sentence.

// No two overlap, and what each counts as spaces are spaces.
pub spec fn are_laid_out(places: [Place], glyphs: [Glyph]) -> Bool {
  every i, place in places {
    place.start < place.end <= place.spaces_end <= glyphs.size
      and (every at in place.end..place.spaces_end { glyphs[at].char.is_space() })
      and every earlier in 0..i { places[earlier].spaces_end <= place.start }
  }
}

pub fn places_of(glyphs: [Glyph]) -> List<Place> {
  claim are_laid_out(result, glyphs)

  var places = List<Place>(), at = 0
  while at < glyphs.size {
    invariant are_laid_out(places, glyphs) and every place in places { place.spaces_end <= at }

    if glyphs[at].char.is_space() or opens_quote(glyphs, at) {
      at += 1
      continue
    }

    start = at
    end = word_end(glyphs, start)
    at = end
    while continuation(glyphs, at) is some(char) and char.is_space() { at += 1 }

    places.push(Place { start, end, spaces_end: at })
  }

  places
}

// An apostrophe is the last character of a word, so "qu'à" is two.
fn word_end(glyphs: [Glyph], start: Size) -> Size {
  claim start < result <= glyphs.size

  var end = start + 1
  if not starts_word(glyphs, start) { return end }
  while continuation(glyphs, end) is some(char) {
    if spelling.is_apostrophe(char) { return end + 1 }

    var at = end
    while continuation(glyphs, at) is some(symbol) and is_inner_symbol(symbol) { at += 1 }
    if not (continuation(glyphs, at) is some(next) and is_word_character(next)) { break }
    end = at + 1
  }

  end
}

// The character at `at`, unless there's a break before it.
fn continuation(glyphs: [Glyph], at: Int) -> Char? {
  glyph = try glyphs.get(at)
  if glyph.follows_break { none } else { glyph.char }
}

// The character before the one at `at`, unless there's a break between them.
fn preceding(glyphs: [Glyph], at: Size) -> Char? {
  if glyphs[at].follows_break { none } else { glyphs.get(at - 1)?.char }
}

// A lone dot can start a word, as in the domain ".de".
fn starts_word(glyphs: [Glyph], at: Size) -> Bool {
  if glyphs[at].char != '.' { return is_word_character(glyphs[at].char) }
  touches_word(glyphs, at) and preceding(glyphs, at) != '.'
}

fn opens_quote(glyphs: [Glyph], at: Size) -> Bool {
  match characters.when_it_opens_quote(glyphs[at].char) {
    some(:always) => true
    some(:before_a_word) => touches_word(glyphs, at)
    some(:except_after_a_letter) => not follows_letter(glyphs, at)
    none => false
  }
}

fn follows_letter(glyphs: [Glyph], at: Size) -> Bool {
  preceding(glyphs, at) is some(char) and spelling.is_alphanumeric(char)
}

fn touches_word(glyphs: [Glyph], at: Size) -> Bool {
  continuation(glyphs, at + 1) is some(char) and is_word_character(char)
}

// `glyphs` has those between two words, and then the first of the second word.
pub fn gap_of(glyphs: [Glyph]) -> Gap {
  var gap = Gap.spaces, newlines = 0
  for index, glyph in glyphs {
    newlines += characters.lines_ended(glyph.char, glyphs.get(index + 1)?.char)
    if glyph.follows_break or newlines > 1 { return :barrier }
    if index < glyphs.size - 1 and not glyph.char.is_space() {
      gap = :quote
      newlines = 0
    }
  }

  gap
}
