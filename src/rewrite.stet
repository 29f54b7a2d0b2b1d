// Writes settled words back into the pieces that they were read from.
import ./markup
import ./piece { Piece, text_of }
import ./sentence { Sentence, Word }
import ./settle { covers }
import ./spelling
import ./splitting { Place, are_laid_out }

part proofs/rewrite

// Replaces one glyph. There's no way to edit anything else, which is what keeps the markup intact.
pub data Edit { glyph: Size, text: Text = "" }

// The markup between a glyph and the one before it. Past the last glyph, it's the rest of the text.
pub spec fn markup_before(sentence: Sentence, glyph: Int) -> [u8] {
  start = sentence.glyphs.get(glyph - 1)?.end else 0
  end = sentence.glyphs.get(glyph)?.start else sentence.source.size
  if start <= end <= sentence.source.size { sentence.source.bytes[start..end] } else { [] }
}

// A glyph's new text if it has one, and otherwise the bytes that it was read from.
pub spec fn spelling_of(sentence: Sentence, edits: [Edit], glyph: Int) -> [u8] {
  if edits.first_where(change => change.glyph == glyph) is some(change) { return change.text }
  found = sentence.glyphs.get(glyph) else return []
  if found.start <= found.end <= sentence.source.size {
    sentence.source.bytes[found.start..found.end]
  } else {
    []
  }
}

// The first `count` glyphs after the edits, with all the markup around them as it was read.
pub spec fn woven(sentence: Sentence, edits: [Edit], count: Int) -> [u8] {
  if count <= 0 { return markup_before(sentence, 0) }
  woven(sentence, edits, count - 1)
    + spelling_of(sentence, edits, count - 1)
    + markup_before(sentence, count)
}

pub spec fn is_respelled(word: Word, sentence: Sentence) -> Bool {
  word.to != word.from + 1
    or sentence.words.get(word.from) is some(given) and given.text != word.text
}

// It's an edit to one of the words that `word` stands for, or to their spaces. The first glyph
// takes the new spelling, and the others are deleted.
pub spec fn is_part_of(change: Edit, word: Word, sentence: Sentence) -> Bool {
  first = sentence.places.get(word.from) else return false
  is_respelled(word, sentence)
    and change.text == (if change.glyph == first.start { word.text } else { "" })
    and any index in word.from..word.to {
      sentence.places.get(index) is some(place) and place.start <= change.glyph < place.spaces_end
    }
}

// Nothing is left of the words from..to.
pub spec fn are_replaced(edits: [Edit], from: Int, to: Int, sentence: Sentence) -> Bool {
  every index in from..to {
    sentence.places.get(index) is some(place) and every glyph in place.start..place.end {
      any change in edits { change.glyph == glyph }
    }
  }
}

spec fn are_in_order(edits: [Edit], from: Int, to: Int) -> Bool {
  every i, change in edits {
    from <= change.glyph < to and every earlier in 0..i { edits[earlier].glyph < change.glyph }
  }
}

spec fn stand_for_its_words(settled: [Word], sentence: Sentence) -> Bool {
  covers(settled, sentence.places.size)
    and every word in settled { word.from < word.to <= sentence.places.size }
}

// The claims here say `if is_valid`, since every importer would have to prove a `proved require`.
pub fn rewrite(pieces: [Piece], sentence: Sentence, settled: [Word]) -> List<Piece> {
  spec is_valid = sentence.is_read_from(pieces) and stand_for_its_words(settled, sentence)

  // All the markup comes back, unchanged and in order.
  claim if is_valid {
    text_of(result) == woven(sentence, edits_of(sentence, settled), sentence.glyphs.size)
  }

  claim result.size == pieces.size and every i, piece in pieces { result[i].has_mark_of(piece) }

  texts = apply(sentence, edits_of(sentence, settled))
  resolved = List.filled_by(pieces.size, index => pieces[index].with_text(texts[index]))
  proof if is_valid { pieces_join(resolved, texts) }
  resolved
}

pub fn edits_of(sentence: Sentence, settled: [Word]) -> List<Edit> {
  spec is_valid =
    are_laid_out(sentence.places, sentence.glyphs) and stand_for_its_words(settled, sentence)
  claim if is_valid { are_in_order(result, 0, sentence.glyphs.size) }

  // The words that were respelled are written, and nothing else is.
  claim if is_valid {
    every change in result {
      any word in settled { is_part_of(change, word, sentence) }
    }
  }

  claim if is_valid {
    every word in settled {
      if is_respelled(word, sentence) { are_replaced(result, word.from, word.to, sentence) }
    }
  }

  var edits = List<Edit>()
  for at, word in settled {
    invariant if is_valid {
      are_in_order(
        edits,
        0,
        if at == 0 { 0 } else { sentence.places[settled[at - 1].to - 1].spaces_end },
      )
    }

    invariant if is_valid {
      every change in edits {
        any each in settled { is_part_of(change, each, sentence) }
      }
    }

    edits.append(edits_for(sentence, word))
  }

  edits
}

// The new spelling goes where the first of the words that it stands for began.
fn edits_for(sentence: Sentence, word: Word) -> List<Edit> {
  spec is_valid =
    are_laid_out(sentence.places, sentence.glyphs) and word.from < word.to <= sentence.places.size
  claim if is_valid {
    are_in_order(result, sentence.places[word.from].start, sentence.places[word.to - 1].spaces_end)
  }

  claim if is_valid {
    every change in result { is_part_of(change, word, sentence) }
  }

  claim if is_valid and is_respelled(word, sentence) {
    are_replaced(result, word.from, word.to, sentence)
  }

  var edits = List<Edit>()
  if word.to == word.from + 1 and word.text == sentence.words[word.from].text { return edits }

  kept = kept_spaces(sentence, word)
  for index in word.from..word.to {
    invariant if is_valid { are_replaced(edits, word.from, index, sentence) }
    invariant if is_valid {
      every change in edits {
        change.text == "" and any i in word.from..index {
          sentence.places[i].start <= change.glyph < sentence.places[i].spaces_end
        }
      }
    }

    place = sentence.places[index]
    end = if kept == index { place.end } else { place.spaces_end }
    spec before = edits
    for glyph in place.start..end {
      invariant edits.size == before.size + glyph - place.start
      invariant if is_valid {
        every i, change in edits {
          if i < before.size {
            change == before[i]
          } else {
            change.glyph == place.start + i - before.size and change.text == ""
          }
        }
      }

      edits.push(Edit { glyph })
    }

    prove if is_valid {
      every glyph in place.start..place.end {
        edits[before.size + glyph - place.start].glyph == glyph
      }
    }
  }

  edits[0].text = word.text
  edits
}

// Of the words that `word` stands for, returns the one whose spaces stay, if any do.
fn kept_spaces(sentence: Sentence, word: Word) -> Size? {
  last = word.to - 1
  if spelling.ends_in_apostrophe(word.text) {
    return if spelling.ends_in_apostrophe(sentence.words[last].text) { last } else { none }
  }

  // "de <b>le Havre</b>" gives "du <b>Havre</b>", and "<b>de le</b> chat" gives "<b>du</b> chat".
  if takes_its_space(sentence, sentence.places[last]) { word.from } else { last }
}

// Whether a word is followed by one ordinary space, in the same piece and with no markup between.
fn takes_its_space(sentence: Sentence, place: Place) -> Bool {
  if place.spaces_end != place.end + 1 { return false }
  space = sentence.glyphs[place.end]
  space.char == ' '
    and space.start == sentence.glyphs[place.end - 1].end
    and not sentence.meet_between(place.start, place.end)
}

// Returns the new text of each piece. The edits are in order, and a glyph's new text goes to the
// piece that the glyph starts in.
fn apply(sentence: Sentence, edits: [Edit]) -> List<Text> {
  spec is_valid = markup.are_in_order(sentence.glyphs, sentence.source.size)
    and are_in_order(edits, 0, sentence.glyphs.size)
    and (sentence.piece_ends.last() else 0) == sentence.source.size
  claim result.size == sentence.piece_ends.size
  claim if is_valid {
    result.join("") == woven(sentence, edits, sentence.glyphs.size)
  }

  var texts = List<Text>(), copied = 0, applied = 0
  for at, piece_end in sentence.piece_ends {
    invariant texts.size == at and 0 <= applied <= edits.size
    invariant if is_valid { texts.join("") == spliced(sentence, edits, applied, copied) }
    invariant if is_valid and at > 0 {
      sentence.piece_ends[at - 1] <= copied
        and (applied == edits.size
          or sentence.glyphs[edits[applied].glyph].start >= sentence.piece_ends[at - 1])
    }

    var text = ""
    while edits.get(applied) is some(change) and sentence.glyphs[change.glyph].start < piece_end {
      invariant if is_valid {
        end_of(sentence, edits, applied) <= copied <= sentence.source.size
      }

      invariant if is_valid {
        texts.join("") + text == spliced(sentence, edits, applied, copied)
      }

      glyph = sentence.glyphs[change.glyph]
      text.add(sentence.source[copied..glyph.start])
      text.add(change.text)
      copied = glyph.end
      applied += 1
    }

    // A character reference that was replaced may have run past the end of this piece.
    if copied < piece_end {
      text.add(sentence.source[copied..piece_end])
      copied = piece_end
    }

    texts.push(text)
  }

  proof if is_valid {
    spliced_is_woven(sentence, edits, edits.size, sentence.glyphs.size)
  }

  texts
}
