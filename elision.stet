// Fixes the small words around inserted values in French and similar languages, so that "de" and
// "le Havre" make "du Havre", and "de" and "<b>Orléans</b>" make "d'<b>Orléans</b>".
//
// Build a language's `Rules` and read each `Template` once, and pass them to `fill` with the
// values. For a sentence that's already cut into pieces and escaped, there's `resolve`.

pub module

import ./src/braces
import ./src/outcome
import ./src/piece { text_of }
import ./src/resolution { Resolution, does_no_harm, joined }
import ./src/rewrite { edits_of }
import ./src/rules as language
import ./src/sentence
import ./src/settle { settle }
import ./src/sounds { without_sounds }
import ./src/spelling
import ./src/template as templates

pub type Piece = piece.Piece
pub type Sound = spelling.Sound
pub type SoundedPiece = sounds.SoundedPiece
pub type Rules = language.Rules
pub type Elision = language.Elision
pub type Merge = language.Merge
pub type RuleError = language.RuleError
pub type Template = templates.Template
pub type TemplateError = braces.TemplateError
pub type Fault = braces.Fault
pub type Value = templates.Value
pub type Mark = templates.Mark
pub type FillError = templates.FillError
pub type Reason = templates.Reason

// Puts a value in each of a template's placeholders, and fixes the small words around them. Values
// that the template doesn't name are ignored.
pub fn fill(template: Template, values: Map<Text, Value>, rules: Rules) -> Text fails FillError {
  // A template always fills when each name has a plain value, and never when one has no value.
  claim if template.names()
      .all(name => values.get(name) is some(value) and not value.is_trusted_markup) {
    succeeds
  }

  claim if succeeds { template.names().all(name => values.has(name)) }
  claim if fails FillError(error) { templates.is_first_unfilled(error.name, template, values) }

  resolved = Resolution.of_sounded(templates.pieces_of(template, values), rules).pieces
  templates.finish(template, joined(resolved))
}

// Joins the pieces, and fixes the small words where they meet. Tags come back as they were given.
pub fn resolve(pieces: [Piece], rules: Rules) -> Text {
  claim result == text_of(resolve_pieces(pieces, rules))

  // So a second pass over the text changes nothing.
  claim if pieces is [:fixed(text)] { result == text }

  joined(resolve_pieces(pieces, rules))
}

// Like `resolve`, but returns each piece with its new text and the same mark, for a caller that
// styles them separately or puts them in a longer sentence.
pub fn resolve_pieces(pieces: [Piece], rules: Rules) -> List<Piece> {
  spec read = sentence.read(pieces)
  spec settled = settle(read.words, rules)

  // Markup and marks come back, only small words change, and titles and pronouns are respected.
  claim does_no_harm(result, pieces, read, settled, edits_of(read, settled), rules)
  claim if pieces is [:fixed(text)] { text_of(result) == text }

  proof rewrite.no_edits_give_the_source(read)
  Resolution.of(pieces, rules).pieces
}

// Like `resolve`, but a piece may say how its first word sounds.
pub fn resolve_sounded(pieces: [SoundedPiece], rules: Rules) -> Text {
  claim result == text_of(without_sounds(resolve_sounded_pieces(pieces, rules)))

  // A sentence with no sounds comes out as it does from `resolve`.
  claim if resolve(without_sounds(pieces), rules) returns text {
    if pieces.all(each => each.sound is none) { result == text }
  }

  joined(sounds.into_bare(resolve_sounded_pieces(pieces, rules)))
}

// Like `resolve_pieces`. A piece also keeps its sound, unless its text has changed and has no word
// that the sound belongs to, as when "Le Havre" has become "Havre".
pub fn resolve_sounded_pieces(pieces: [SoundedPiece], rules: Rules) -> List<SoundedPiece> {
  spec bare = without_sounds(pieces)
  spec spelled = sentence.read(bare)
  spec read = sounds.with_sounds(spelled, pieces)
  spec settled = settle(read.words, rules)

  claim does_no_harm(without_sounds(result), bare, read, settled, edits_of(read, settled), rules)

  // A sound belongs to its piece's first word alone, and nothing elides before a consonant sound.
  claim sounds.have_right_sounds(read.words, pieces, spelled)
  claim every at, each in pieces {
    every i in 1..settled.size {
      if each.sound == :consonant and sounds.is_first_word(settled[i].from, at, spelled) {
        outcome.is_unelided(settled[i - 1], read.words, rules)
      }
    }
  }

  claim if pieces.all(each => each.sound is none) {
    without_sounds(result) == resolve_pieces(bare, rules)
  }

  resolution = Resolution.of_sounded(pieces, rules)
  sounds.restored(take resolution.pieces, pieces, resolution.read, resolution.settled)
}
