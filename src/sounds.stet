// Gives each piece's sound to its first word, and hands the sounds back with the resolved pieces.
import ./sentence { Piece, Sentence, Word }
import ./spelling { Sound }

// With no sound, the spelling of the piece's first word decides.
pub data SoundedPiece { piece: Piece, sound: Sound? = none }

pub fn without_sounds(pieces: [SoundedPiece]) -> List<Piece> { pieces.map(each => each.piece) }

// `sentence` was read from these pieces.
pub fn with_sounds(take sentence: Sentence, pieces: [SoundedPiece]) -> Sentence {
  var sounded = sentence
  for at, each in pieces {
    if each.sound is not none and first_word_of(sounded, at) is some(index) {
      sounded.words[index].sound = each.sound
    }
  }

  sounded
}

// The word that has a piece's first letter or digit, unless it began in an earlier piece. Going by
// letters keeps a vowel sound off punctuation, which would give "d'(Ypres)".
fn first_word_of(sentence: Sentence, piece: Size) -> Size? {
  start = sentence.piece_ends.get(piece - 1) else 0
  for at in sentence.glyphs.partition_point(glyph => glyph.end <= start)..sentence.glyphs.size {
    if sentence.glyphs[at].start >= sentence.piece_ends[piece] { break }
    if spelling.is_alphanumeric(sentence.glyphs[at].char) {
      index = sentence.places.partition_point(place => place.end <= at)
      return if sentence.glyphs[sentence.places[index].start].start < start { none } else { index }
    }
  }

  none
}

// A piece whose first word went into an earlier piece loses its sound, or a second pass would give
// it to the next word.
pub fn restored(
  take resolved: List<Piece>,
  pieces: [SoundedPiece],
  sentence: Sentence,
  settled: [Word],
) -> List<SoundedPiece> {
  var sounded = List<SoundedPiece>()
  for at, piece in take resolved {
    sound = if piece == pieces[at].piece { pieces[at].sound } else { none }
    sounded.push(SoundedPiece { piece, sound })
  }

  for word in settled {
    if word.sound is not none {
      sounded[sentence.piece_of(sentence.places[word.from].start)].sound = word.sound
    }
  }

  sounded
}
