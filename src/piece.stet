// The pieces that a sentence is assembled from.

// One part of a sentence. Its text is markup, so escape a value that may hold a < or an &.
pub type Piece =
  | fixed(Text)      // The template's own text.
  | inserted(Text)   // A value.
  | pronoun(Text)    // Its words may elide, but never merge.
  | protected(Text)  // A title or a name, whose words never change.

pub fn Piece.text(self) -> Str {
  match self {
    :fixed(text) | :inserted(text) | :pronoun(text) | :protected(text) => text
  }
}

internal fn Piece.with_text(self, take text: Text) -> Piece {
  match self {
    :fixed(_) => :fixed(text)
    :inserted(_) => :inserted(text)
    :pronoun(_) => :pronoun(text)
    :protected(_) => :protected(text)
  }
}

pub spec fn Piece.has_mark_of(self, other: Piece) -> Bool {
  match self {
    :fixed(_) => other is :fixed(_)
    :inserted(_) => other is :inserted(_)
    :pronoun(_) => other is :pronoun(_)
    :protected(_) => other is :protected(_)
  }
}

internal fn Piece.is_marked(self) -> Bool { self is :pronoun(_) | :protected(_) }

pub spec fn text_of(pieces: [Piece]) -> [u8] {
  last = pieces.last() else return []
  text_of(pieces[..pieces.size - 1]) + last.text()
}
