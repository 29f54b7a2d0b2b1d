// Joins a sentence's pieces, and splits what a reader would see into words.
import ./markup { Glyph, Reading }
import ./meeting
import ./piece { Piece, text_of }
import ./spelling { Sound }

// The kind of piece that a word is in.
pub type Role = fixed | inserted | pronoun | protected

fn role_of(piece: Piece) -> Role {
  match piece {
    :fixed(_) => :fixed
    :inserted(_) => :inserted
    :pronoun(_) => :pronoun
    :protected(_) => :protected
  }
}

// What lies between a word and the next one, apart from formatting tags.
pub type Gap =
  | spaces   // There may be none, as after "l'".
  | quote    // An opening quotation mark.
  | barrier  // A blank line, a tag such as <br>, or the end of the sentence.

// A word, or a single punctuation mark, which no rule can name.
pub data Word {
  text: Text,
  key: Text,
  role: Role,
  // Only a piece's first word can have one, and the piece may be of any kind.
  sound: Sound? = none,
  gap: Gap,
  // Whether pieces meet between its start and that of the word before it, and the word after it.
  starts_piece: Bool,
  ends_piece: Bool,
  // It stands for the words from..to of the sentence as it was read. That's one, until it merges.
  from: Size,
  to: Size,
}

// A word's glyphs are start..end, and the spaces right after it are end..spaces_end.
pub data Place { start: Size, end: Size, spaces_end: Size }

pub data Sentence {
  source: Text,
  piece_ends: List<Size>,
  // The bytes at which two pieces meet, in order.
  meeting_points: List<Size>,
  glyphs: List<Glyph>,
  words: List<Word>,
  // There's one for each word.
  places: List<Place>,
}

pub spec fn Sentence.is_read_from(self, pieces: [Piece]) -> Bool {
  @source == text_of(pieces)
    and @piece_ends.size == pieces.size
    and (every i, end in @piece_ends { end == text_of(pieces[..i + 1]).size })
    and markup.are_in_order(@glyphs, @source.size)
    and are_laid_out(@places, @glyphs)
    and @words.size == @places.size
}

pub spec fn are_rising(ends: [Size]) -> Bool {
  every i, end in ends {
    every earlier in 0..i { ends[earlier] <= end }
  }
}

// No two overlap, and what each counts as spaces are spaces.
pub spec fn are_laid_out(places: [Place], glyphs: [Glyph]) -> Bool {
  every i, place in places {
    place.start < place.end <= place.spaces_end <= glyphs.size
      and (every at in place.end..place.spaces_end { glyphs[at].char.is_space() })
      and every earlier in 0..i { places[earlier].spaces_end <= place.start }
  }
}

// Whether any byte of a word is in this piece.
pub spec fn Sentence.overlaps(self, place: Place, piece: Int) -> Bool {
  any at in place.start..place.end { @is_in_piece(at, piece) }
}

// A glyph with no bytes is in the piece that has the next byte.
pub spec fn Sentence.is_in_piece(self, at: Int, piece: Int) -> Bool {
  glyph = @glyphs.get(at) else return false
  end = @piece_ends.get(piece) else return false
  max(glyph.start, @piece_ends.get(piece - 1) else 0) < min(max(glyph.end, glyph.start + 1), end)
}

// A word has the mark of any marked piece that it overlaps, or a stricter one, and otherwise none.
pub spec fn Sentence.has_right_role(self, place: Place, role: Role, pieces: [Piece]) -> Bool {
  (every i, piece in pieces {
    if @overlaps(place, i) {
      (piece is not :protected(_) or role is :protected)
        and (piece is not :pronoun(_) or role is :pronoun | :protected)
    }
  })
    and (role is :fixed | :inserted
      or any i, piece in pieces { piece is :pronoun(_) | :protected(_) and @overlaps(place, i) })
}

// The pieces are joined first, since a tag or a word can run through several of them.
pub fn read(pieces: [Piece]) -> Sentence {
  claim every i, word in result.words { word.from == i and word.to == i + 1 }
  claim are_rising(result.piece_ends) and every word in result.words { word.sound is none }
  claim result.is_read_from(pieces)
  claim every i, word in result.words { result.has_right_role(result.places[i], word.role, pieces) }

  // A lone fixed piece has no meeting point.
  claim if pieces is [:fixed(_)] {
    every word in result.words { not word.starts_piece and not word.ends_piece }
  }

  var source = "", piece_ends = List<Size>()
  for at, piece in pieces {
    invariant source == text_of(pieces[..at]) and piece_ends.size == at

    // This is what lets `piece_at` find a piece by binary search.
    invariant are_rising(piece_ends) and every end in piece_ends { end <= source.size }

    source.add(piece.text())
    piece_ends.push(source.size)
  }

  Reading { glyphs, tags } = markup.read(source)
  meeting_points = meeting.points_of(pieces, piece_ends, tags)
  places = places_of(glyphs)
  var sentence = Sentence { source, piece_ends, meeting_points, glyphs, words: [], places }
  sentence.words = List.filled_by(sentence.places.size, index => sentence.word_at(index, pieces))
  sentence
}

// Whether two pieces meet anywhere between the starts of two glyphs.
pub fn Sentence.meet_between(self, first: Size, second: Size) -> Bool {
  next = @meeting_points.partition_point(point => point <= @glyphs[first].start)
  @meeting_points.get(next) is some(point) and point <= @glyphs[second].start
}

// The index of the piece that a glyph starts in.
pub fn Sentence.piece_of(self, glyph: Size) -> Size { @piece_at(@glyphs[glyph].start) }

fn Sentence.piece_at(self, byte: Size) -> Size {
  claim result <= @piece_ends.size
  claim result == 0 or @piece_ends[result - 1] <= byte
  claim result == @piece_ends.size or byte < @piece_ends[result]

  @piece_ends.partition_point(end => end <= byte)
}

fn Sentence.word_at(self, index: Size, pieces: [Piece]) -> Word {
  place = @places[index]
  var text = ""
  for glyph in @glyphs[place.start..place.end] {
    if glyph.leaves_baseline and not text.is_empty() { text.push(spelling.script_mark) }
    text.push_char(glyph.char)
  }

  is_last = index == @places.size - 1
  Word {
    key: spelling.key_of(text),
    text,
    role: @role_at(place, pieces),
    gap: if is_last { :barrier } else { gap_of(@glyphs[place.end..@places[index + 1].start + 1]) },
    starts_piece: if index == 0 {
      pieces[@piece_of(place.start)] is not :fixed(_)
    } else {
      @meet_between(@places[index - 1].start, place.start)
    },
    ends_piece: not is_last and @meet_between(place.start, @places[index + 1].start),
    from: index,
    to: index + 1,
  }
}

// A word that's only partly in a marked piece is protected, since respelling it would lose the
// mark. That part may be less than a glyph, as when a piece starts inside "&agrave;".
fn Sentence.role_at(self, place: Place, pieces: [Piece]) -> Role {
  spec is_valid = are_rising(@piece_ends)
    and @piece_ends.size == pieces.size
    and markup.are_in_order(@glyphs, @source.size)
    and place.start < place.end <= @glyphs.size
  claim if is_valid { @has_right_role(place, result, pieces) }

  first = @piece_of(place.start)
  for at in place.start..place.end {
    invariant if is_valid {
      every done in place.start..at {
        every i in 0..pieces.size {
          if i != first and @is_in_piece(done, i) {
            not pieces[first].is_marked() and not pieces[i].is_marked()
          }
        }
      }
    }

    glyph = @glyphs[at]
    for byte in max(glyph.start, @piece_ends[first])..max(glyph.end, glyph.start + 1) {
      invariant if is_valid {
        every i in first + 1..pieces.size {
          if @is_in_piece(at, i) and max(glyph.start, @piece_ends[i - 1]) < byte {
            not pieces[first].is_marked() and not pieces[i].is_marked()
          }
        }
      }

      if pieces[first].is_marked() or pieces[@piece_at(byte)].is_marked() { return :protected }
    }
  }

  role_of(pieces[first])
}

// `glyphs` has those between two words, and then the first of the second word.
fn gap_of(glyphs: [Glyph]) -> Gap {
  var gap = Gap.spaces, newlines = 0
  for index, glyph in glyphs {
    newlines += lines_ended(glyph.char, glyphs.get(index + 1)?.char)
    if glyph.follows_break or newlines > 1 { return :barrier }
    if index < glyphs.size - 1 and not glyph.char.is_space() {
      gap = :quote
      newlines = 0
    }
  }

  gap
}

pub fn is_line_ending(char: Char) -> Bool { lines_ended(char, none) > 0 }

fn lines_ended(char: Char, next: Char?) -> Int {
  match char {
    '\n' | '\u{b}' | '\u{c}' | '\u{85}' | '\u{2028}' => 1
    '\r' => if next == '\n' { 0 } else { 1 }
    '\u{2029}' => 2  // The paragraph separator is as good as a blank line.
    else => 0
  }
}

fn places_of(glyphs: [Glyph]) -> List<Place> {
  claim are_laid_out(result, glyphs)

  var places = List<Place>(), at = 0
  while at < glyphs.size {
    invariant are_laid_out(places, glyphs) and every place in places { place.spaces_end <= at }

    if glyphs[at].char.is_space() or opens_quote(glyphs, at) {
      at += 1
      continue
    }

    start = at
    end = word_end(glyphs, start)
    at = end
    while continuation(glyphs, at) is some(char) and char.is_space() { at += 1 }

    places.push(Place { start, end, spaces_end: at })
  }

  places
}

// An apostrophe is the last character of a word, so "qu'à" is two.
fn word_end(glyphs: [Glyph], start: Size) -> Size {
  claim start < result <= glyphs.size

  var end = start + 1
  if not starts_word(glyphs, start) { return end }
  while continuation(glyphs, end) is some(char) {
    if spelling.is_apostrophe(char) { return end + 1 }

    var at = end
    while continuation(glyphs, at) is some(symbol) and is_inner_symbol(symbol) { at += 1 }
    if not (continuation(glyphs, at) is some(next) and is_word_character(next)) { break }
    end = at + 1
  }

  end
}

// The character at `at`, unless there's a break before it.
fn continuation(glyphs: [Glyph], at: Int) -> Char? {
  glyph = try glyphs.get(at)
  if glyph.follows_break { none } else { glyph.char }
}

// The character before the one at `at`, unless there's a break between them.
fn preceding(glyphs: [Glyph], at: Size) -> Char? {
  if glyphs[at].follows_break { none } else { glyphs.get(at - 1)?.char }
}

// A lone dot can start a word, as in the domain ".de".
fn starts_word(glyphs: [Glyph], at: Size) -> Bool {
  if glyphs[at].char != '.' { return is_word_character(glyphs[at].char) }
  touches_word(glyphs, at) and preceding(glyphs, at) != '.'
}

fn opens_quote(glyphs: [Glyph], at: Size) -> Bool {
  match glyphs[at].char {
    '«' | '‹' | '“' | '„' | '\u{201f}' | '‚' | '⹂' | '「' | '『' | '\u{301d}' | '﹁' | '﹃' | '｢' =>
      true
    '"' => touches_word(glyphs, at)              // It could also be a closing one.
    '‘' | '‛' => not follows_letter(glyphs, at)  // It could also be in a name, such as "Sa‘id".
    else => false
  }
}

fn follows_letter(glyphs: [Glyph], at: Size) -> Bool {
  preceding(glyphs, at) is some(char) and spelling.is_alphanumeric(char)
}

fn touches_word(glyphs: [Glyph], at: Size) -> Bool {
  continuation(glyphs, at + 1) is some(char) and is_word_character(char)
}

// The symbols keep "prends-le", "@le" and "lang=de" whole, so that no small word is found in them.
// With < and & among them, a new spelling can't complete a tag or a character reference.
fn is_word_character(char: Char) -> Bool {
  spelling.is_alphanumeric(char)
    or char is '-' | '\u{2010}' | '\u{2011}' | '_' | '/' | '\\' | '@' | '#' | '=' | '<' | '&'
}

// These are only part of a word if it goes on right after them, as in "novel·la" or "?q=tour+de".
fn is_inner_symbol(char: Char) -> Bool {
  is_in_address = char is '.' | ',' | ':' | ';' | '?' | '!' | '+' | '*' | '%' | '$' | '~' | '^'
    | '`' | '|' | '(' | ')' | '[' | ']' | '{' | '}'
  is_in_address or char is '·' | '•' | '‧' | '∙' | '⋅' | '⸱' | '・'
}
