// Takes pieces through every step: reading them, settling their words and writing those back. Each
// of the package's entry points comes here.
import ./outcome
import ./piece { Piece, text_of }
import ./rewrite as writing { Edit, rewrite, woven }
import ./rules { Rules }
import ./sentence { Sentence, Word }
import ./settle { settle }
import ./sounds { SoundedPiece, with_sounds, without_sounds }

// The pieces with their new text, and the words that it came from.
pub data Resolution { pieces: List<Piece>, read: Sentence, settled: List<Word> }

pub fn Resolution.of(pieces: [Piece], rules: Rules) -> Resolution {
  resolve_as_read(pieces, sentence.read(pieces), rules)
}

pub fn Resolution.of_sounded(pieces: [SoundedPiece], rules: Rules) -> Resolution {
  bare = without_sounds(pieces)
  resolve_as_read(bare, with_sounds(sentence.read(bare), pieces), rules)
}

fn resolve_as_read(pieces: [Piece], take read: Sentence, rules: Rules) -> Resolution {
  settled = settle(read.words, rules)
  Resolution { pieces: rewrite(pieces, read, settled), read, settled }
}

// What holds of resolved pieces, with or without sounds.
pub spec fn does_no_harm(
  resolved: [Piece],
  pieces: [Piece],
  read: Sentence,
  settled: [Word],
  edits: [Edit],
  rules: Rules,
) -> Bool {
  // All the markup comes back, unchanged and in order, and each piece keeps its mark.
  keeps_markup = text_of(resolved) == woven(read, edits, read.glyphs.size)
  keeps_marks = resolved.size == pieces.size
    and every i, piece in pieces { resolved[i].has_mark_of(piece) }

  // Only the rules' small words and their spaces are touched, and never a word of a title.
  edits_only_small_words = every change in edits {
    outcome.may_be_edited(change.glyph, read, pieces, rules)
  }

  // No word merges if any of it is in a pronoun or a title.
  merges_no_marked_word = every word in settled {
    if outcome.is_merged(word) { outcome.is_unmarked(word, read, pieces) }
  }

  keeps_markup and keeps_marks and edits_only_small_words and merges_no_marked_word
}

pub fn joined(pieces: [Piece]) -> Text {
  claim result == text_of(pieces)

  texts = pieces.map(piece => piece.text())
  proof writing.pieces_join(pieces, texts)
  texts.join("")
}
