// Gives each piece's sound to its first word, and hands the sounds back with the resolved pieces.
import ./markup
import ./piece { Piece }
import ./sentence { Sentence, Word, are_rising }
import ./spelling { Sound }
import ./splitting { are_laid_out }

// With no sound, the spelling of the piece's first word decides.
pub data SoundedPiece { piece: Piece, sound: Sound? = none }

pub fn without_sounds(pieces: [SoundedPiece]) -> List<Piece> { pieces.map(each => each.piece) }

// Like `without_sounds`, but it copies no text.
pub fn into_bare(take pieces: List<SoundedPiece>) -> List<Piece> {
  claim result == without_sounds(old pieces)

  var bare = List<Piece>()
  bare.reserve(pieces.size)
  for each in take pieces { bare.push(take each.piece) }
  bare
}

// The word starts in the piece, and is the first to reach the piece's first letter or digit.
pub spec fn is_first_word(index: Int, piece: Int, sentence: Sentence) -> Bool {
  place = sentence.places.get(index) else return false
  first = sentence.glyphs.get(place.start) else return false
  (sentence.piece_ends.get(piece - 1) else 0)
      <= first.start
      < (sentence.piece_ends.get(piece) else 0)
    and any letter in (sentence.places.get(index - 1)?.end else 0)..place.end {
      is_letter_in(letter, piece, sentence)
        and every earlier in 0..letter { not is_letter_in(earlier, piece, sentence) }
    }
}

spec fn is_letter_in(at: Int, piece: Int, sentence: Sentence) -> Bool {
  glyph = sentence.glyphs.get(at) else return false
  spelling.is_alphanumeric(glyph.char)
    and glyph.end > (sentence.piece_ends.get(piece - 1) else 0)
    and glyph.start < (sentence.piece_ends.get(piece) else 0)
}

spec fn is_well_formed(sentence: Sentence) -> Bool {
  are_rising(sentence.piece_ends)
    and markup.are_in_order(sentence.glyphs, sentence.source.size)
    and are_laid_out(sentence.places, sentence.glyphs)
    and sentence.words.size == sentence.places.size
}

spec fn differ_only_in_sounds(a: Sentence, b: Sentence) -> Bool {
  a == Sentence { ..b, words: a.words }
    and a.words.size == b.words.size
    and every i, word in a.words { word == Word { ..b.words[i], sound: word.sound } }
}

// Each piece's sound is on its first word, and no other word has one.
pub spec fn have_right_sounds(words: [Word], pieces: [SoundedPiece], sentence: Sentence) -> Bool {
  every index, word in words {
    (every at, each in pieces {
      if is_first_word(index, at, sentence) { word.sound == each.sound }
    }) and (word.sound is none or any at in 0..pieces.size { is_first_word(index, at, sentence) })
  }
}

// `sentence` was read from these pieces.
pub fn with_sounds(take sentence: Sentence, pieces: [SoundedPiece]) -> Sentence {
  spec given = old sentence
  spec is_valid = is_well_formed(given) and every word in given.words { word.sound is none }
  claim differ_only_in_sounds(result, given)
  claim if is_valid { have_right_sounds(result.words, pieces, given) }
  claim if pieces.all(each => each.sound is none) { result == given }

  for at, each in pieces {
    invariant if is_valid { have_right_sounds(sentence.words, pieces[..at], given) }

    if each.sound is not none and first_word_of(sentence, at) is some(index) {
      sentence.words[index].sound = each.sound
    }
  }

  sentence
}

// The word that has a piece's first letter or digit, unless it began in an earlier piece. Going by
// letters keeps a vowel sound off punctuation, which would give "d'(Ypres)".
fn first_word_of(sentence: Sentence, piece: Size) -> Size? {
  claim if is_well_formed(sentence) {
    every index: Int {
      is_first_word(index, piece, sentence) == (result is some(found) and found == index)
    }
  }

  start = sentence.piece_ends.get(piece - 1) else 0
  for at in sentence.glyphs.partition_point(glyph => glyph.end <= start)..sentence.glyphs.size {
    if sentence.glyphs[at].start >= sentence.piece_ends[piece] { break }
    if spelling.is_alphanumeric(sentence.glyphs[at].char) {
      index = sentence.places.partition_point(place => place.end <= at)
      return if sentence.piece_of(sentence.places[index].start) == piece { index } else { none }
    }
  }

  none
}

// A piece that has changed only keeps a sound that's still on one of its words. If its first word
// went into an earlier piece, a second pass would otherwise give the sound to the next word.
pub fn restored(
  take resolved: List<Piece>,
  pieces: [SoundedPiece],
  sentence: Sentence,
  settled: [Word],
) -> List<SoundedPiece> {
  claim result.size == resolved.size and every i, each in result { each.piece == resolved[i] }

  var sounded = List<SoundedPiece>()
  for at, piece in take resolved {
    sound = if piece == pieces[at].piece { pieces[at].sound } else { none }
    sounded.push(SoundedPiece { piece, sound })
  }

  for word in settled {
    if word.sound is not none {
      sounded[sentence.piece_of(sentence.places[word.from].start)].sound = word.sound
    }
  }

  sounded
}
