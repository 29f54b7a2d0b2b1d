// Short ways for tests to call the package. The rules are the demo's French ones by default.
import elision { Piece, Rules, Sound, SoundedPiece, Template, Value }
import ../demo/french

const french_rules = french.rules()

pub fn joined(pieces: [Piece]) -> Text { pieces.map(piece => piece.text()).join("") }

pub fn silent(pieces: [Piece]) -> List<SoundedPiece> { pieces.map(piece => SoundedPiece { piece }) }

pub fn bare(pieces: [SoundedPiece]) -> List<Piece> { pieces.map(each => each.piece) }

// In this text, [ and ] go around each inserted piece, which has the sound.
pub fn pieces_of(text: Str, sound: Sound?) -> List<SoundedPiece> {
  parts = text.split_in(ascii_set("[]"))
  List.filled_by(parts.size, at => if at % 2 == 0 {
    SoundedPiece { piece: :fixed(parts[at]) }
  } else {
    SoundedPiece { piece: :inserted(parts[at]), sound }
  })
}

// Returns the resolved pieces. It expects that every function which could take them gives the same
// answer, and that neither kind of second pass changes it.
pub fn checked_pass(pieces: [SoundedPiece], rules: Rules = french_rules) -> List<Piece> {
  sounded = elision.resolve_sounded_pieces(pieces, rules)
  expect elision.resolve_sounded_pieces(sounded, rules) == sounded

  once = bare(sounded)
  text = joined(once)
  expect elision.resolve_sounded(pieces, rules) == text
  expect elision.resolve([:fixed(text)], rules) == text

  if pieces.all(each => each.sound is none) {
    expect sounded == silent(once)
    expect elision.resolve(bare(pieces), rules) == text
    expect elision.resolve_pieces(bare(pieces), rules) == once
    expect elision.resolve_pieces(once, rules) == once
  }

  once
}

pub fn resolved(pieces: [Piece]) -> Text { joined(checked_pass(silent(pieces))) }

// Resolves a text that has [ and ] around each inserted piece.
pub fn said(text: Str, sound: Sound? = none) -> Text {
  joined(checked_pass(pieces_of(text, sound)))
}

pub fn filled(template: Template, values: [(Text, Value)], rules: Rules = french_rules) -> Text {
  elision.fill(template, Map.of_pairs(values), rules)
}

// Fills an HTML template's {x} with an ordinary, plain value.
pub fn with_x(template: Str, text: Str, rules: Rules = french_rules, sound: Sound? = none) -> Text {
  filled(Template.html(template), [("x", Value { text, sound })], rules)
}

pub fn trusted(text: Str) -> Value { Value { text, is_trusted_markup: true } }
