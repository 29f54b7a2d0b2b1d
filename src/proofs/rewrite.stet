// Shows that copying the source from one edit to the next is the same as going glyph by glyph.
part of rewrite

// Where the last of the first `count` edits ends.
spec fn end_of(sentence: Sentence, edits: [Edit], count: Int) -> Int {
  last = edits.get(count - 1) else return 0
  sentence.glyphs.get(last.glyph)?.end else 0
}

// The source up to `end`, with the first `count` edits made.
spec fn spliced(sentence: Sentence, edits: [Edit], count: Int, end: Int) -> [u8] {
  decreases count

  start = end_of(sentence, edits, count)
  if not (start <= end <= sentence.source.size) { return [] }
  copied = sentence.source.bytes[start..end]
  last = edits.get(count - 1) else return copied
  spliced(sentence, edits, count - 1, sentence.glyphs.get(last.glyph)?.start else 0)
    + last.text
    + copied
}

// The first `applied` edits are those of the first `count` glyphs.
proof fn spliced_is_woven(sentence: Sentence, edits: [Edit], applied: Int, count: Int) {
  require markup.are_in_order(sentence.glyphs, sentence.source.size)
  require are_in_order(edits, 0, sentence.glyphs.size)
  require 0 <= applied <= edits.size, 0 <= count <= sentence.glyphs.size
  require every i, change in edits { (i < applied) == (change.glyph < count) }
  decreases count
  claim woven(sentence, edits, count) == spliced(
    sentence,
    edits,
    applied,
    sentence.glyphs.get(count)?.start else sentence.source.size,
  )

  if count == 0 { return }
  if applied > 0 and edits[applied - 1].glyph == count - 1 {
    spliced_is_woven(sentence, edits, applied - 1, count - 1)
  } else {
    spliced_is_woven(sentence, edits, applied, count - 1)
  }
}

// Glyphs and markup together are the whole source, so `woven` leaves nothing out.
pub proof fn no_edits_give_the_source(sentence: Sentence) {
  require markup.are_in_order(sentence.glyphs, sentence.source.size)
  claim woven(sentence, [], sentence.glyphs.size) == sentence.source

  spliced_is_woven(sentence, [], 0, sentence.glyphs.size)
}

pub proof fn pieces_join(pieces: [Piece], texts: [Text]) {
  require pieces.size == texts.size, every i, piece in pieces { piece.text() == texts[i] }
  claim text_of(pieces) == texts.join("")

  if pieces.size > 0 {
    pieces_join(pieces[..pieces.size - 1], texts[..texts.size - 1])
  }
}
