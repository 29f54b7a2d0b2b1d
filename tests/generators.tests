// Draws the random inputs that several files of tests use.
import elision { Piece, Sound, SoundedPiece }
import random

const words: List<Text> = [
  "de", "De", "à", "À", "le", "LE", "Le", "les", "des", "lequel", "ce", "que", "ami", "Été",
  "hibou", "l'", "a", "b", "&agrave;", "l&#101;",
]

const spaces: List<Text> = [
  " ",
  " ",
  " ",
  " ",
  " ",
  " ",
  " ",
  "",
  "\n",
  "&nbsp;",
  "\u{a0}",
  " \n ",
  "\r",
]

pub fn pick(edit rng: random.Rng, choices: [Text]) -> Text { choices[rng.below(choices.size)] }

// A few words with spaces and some of the clutter between them, cut into pieces anywhere.
pub fn jumble(edit rng: random.Rng, clutter: [Text]) -> List<Piece> {
  var pieces = List<Piece>(), text = ""
  for _ in 0..rng.below(9) {
    for choices in [words, clutter, spaces, clutter] {
      if choices == clutter and rng.below(5) > 0 { continue }
      for char in pick(edit rng, choices).chars {
        text.push_char(char)
        if rng.below(30) == 0 { pieces.push(marked(edit rng, replace(edit text, ""))) }
      }

      if rng.below(4) == 0 { pieces.push(marked(edit rng, replace(edit text, ""))) }
    }
  }

  pieces + [marked(edit rng, text)]
}

fn marked(edit rng: random.Rng, take text: Text) -> Piece {
  match rng.below(10) {
    0 => :pronoun(text)
    1 => :protected(text)
    2..=5 => :inserted(text)
    else => :fixed(text)
  }
}

pub fn any_sound(edit rng: random.Rng) -> Sound? {
  sounds: List<Sound?> = [none, :vowel, :consonant]
  sounds[rng.below(3)]
}

// Gives the pieces any sounds, or else none at all.
pub fn sounded(edit rng: random.Rng, pieces: [Piece], has_sounds: Bool) -> List<SoundedPiece> {
  pieces.map(piece => SoundedPiece {
    piece,
    sound: if has_sounds { any_sound(edit rng) } else { none },
  })
}
