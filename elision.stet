// Fixes the small words around inserted values in French and similar languages, so that "de" and
// "le Havre" make "du Havre", and "de" and "<b>Orléans</b>" make "d'<b>Orléans</b>".
//
// Build a language's `Rules` once, and pass them to `resolve` with each sentence's pieces.

pub module

import ./src/rewrite { rewrite }
import ./src/rules as language
import ./src/sentence
import ./src/settle { settle }

pub type Piece = sentence.Piece
pub type Rules = language.Rules
pub type Elision = language.Elision
pub type Merge = language.Merge
pub type RuleError = language.RuleError

// Joins the pieces, and fixes the small words where they meet. Tags come back as they were given.
pub fn resolve(pieces: [Piece], rules: Rules) -> Text {
  resolve_pieces(pieces, rules).map(piece => piece.text()).join("")
}

// Like `resolve`, but returns each piece with its new text and the same mark, for a caller that
// styles them separately or puts them in a longer sentence.
pub fn resolve_pieces(pieces: [Piece], rules: Rules) -> List<Piece> {
  given = sentence.read(pieces)
  rewrite(pieces, given, settle(given.words, rules))
}
