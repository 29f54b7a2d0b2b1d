// Writes settled words back into the pieces that they were read from.
import ./sentence { Piece, Sentence, Word }
import ./spelling

// Replaces one glyph. There's no way to edit anything else, which is what keeps the markup intact.
data Edit { glyph: Size, text: Text = "" }

pub fn rewrite(pieces: [Piece], sentence: Sentence, settled: [Word]) -> List<Piece> {
  texts = apply(sentence, settled.flat_map(word => edits_for(sentence, word)))
  List.filled_by(pieces.size, index => pieces[index].with_text(texts[index]))
}

fn edits_for(sentence: Sentence, word: Word) -> List<Edit> {
  var edits = List<Edit>()
  if word.text == sentence.words[word.from].text { return edits }

  place = sentence.places[word.from]
  end = if spelling.ends_in_apostrophe(word.text) { place.spaces_end } else { place.end }
  for glyph in place.start..end { edits.push(Edit { glyph }) }
  edits[0].text = word.text
  edits
}

// Returns the new text of each piece. The edits are in order, and a glyph's new text goes to the
// piece that the glyph starts in.
fn apply(sentence: Sentence, edits: [Edit]) -> List<Text> {
  var texts = List<Text>(), copied = 0, applied = 0
  for piece_end in sentence.piece_ends {
    var text = ""
    while edits.get(applied) is some(change) and sentence.glyphs[change.glyph].start < piece_end {
      glyph = sentence.glyphs[change.glyph]
      text.add(sentence.source[copied..glyph.start])
      text.add(change.text)
      copied = glyph.end
      applied += 1
    }

    // A character reference that was replaced may have run past the end of this piece.
    if copied < piece_end {
      text.add(sentence.source[copied..piece_end])
      copied = piece_end
    }

    texts.push(text)
  }

  texts
}
