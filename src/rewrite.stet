// Writes settled words back into the pieces that they were read from.
import ./sentence { Piece, Place, Sentence, Word }
import ./spelling

// Replaces one glyph. There's no way to edit anything else, which is what keeps the markup intact.
data Edit { glyph: Size, text: Text = "" }

pub fn rewrite(pieces: [Piece], sentence: Sentence, settled: [Word]) -> List<Piece> {
  texts = apply(sentence, settled.flat_map(word => edits_for(sentence, word)))
  List.filled_by(pieces.size, index => pieces[index].with_text(texts[index]))
}

// The new spelling goes where the first of the words that it stands for began.
fn edits_for(sentence: Sentence, word: Word) -> List<Edit> {
  var edits = List<Edit>()
  if word.to == word.from + 1 and word.text == sentence.words[word.from].text { return edits }

  kept = kept_spaces(sentence, word)
  for index in word.from..word.to {
    place = sentence.places[index]
    end = if kept == index { place.end } else { place.spaces_end }
    for glyph in place.start..end { edits.push(Edit { glyph }) }
  }

  edits[0].text = word.text
  edits
}

// Of the words that `word` stands for, returns the one whose spaces stay, if any do.
fn kept_spaces(sentence: Sentence, word: Word) -> Size? {
  last = word.to - 1
  if spelling.ends_in_apostrophe(word.text) {
    return if spelling.ends_in_apostrophe(sentence.words[last].text) { last } else { none }
  }

  // "de <b>le Havre</b>" gives "du <b>Havre</b>", and "<b>de le</b> chat" gives "<b>du</b> chat".
  if takes_its_space(sentence, sentence.places[last]) { word.from } else { last }
}

// Whether a word is followed by one ordinary space, in the same piece and with no markup between.
fn takes_its_space(sentence: Sentence, place: Place) -> Bool {
  if place.spaces_end != place.end + 1 { return false }
  space = sentence.glyphs[place.end]
  space.char == ' '
    and space.start == sentence.glyphs[place.end - 1].end
    and sentence.piece_of(place.end) == sentence.piece_of(place.start)
}

// Returns the new text of each piece. The edits are in order, and a glyph's new text goes to the
// piece that the glyph starts in.
fn apply(sentence: Sentence, edits: [Edit]) -> List<Text> {
  var texts = List<Text>(), copied = 0, applied = 0
  for piece_end in sentence.piece_ends {
    var text = ""
    while edits.get(applied) is some(change) and sentence.glyphs[change.glyph].start < piece_end {
      glyph = sentence.glyphs[change.glyph]
      text.add(sentence.source[copied..glyph.start])
      text.add(change.text)
      copied = glyph.end
      applied += 1
    }

    // A character reference that was replaced may have run past the end of this piece.
    if copied < piece_end {
      text.add(sentence.source[copied..piece_end])
      copied = piece_end
    }

    texts.push(text)
  }

  texts
}
