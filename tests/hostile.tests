// Checks the rules that must always hold on jumbles of words and broken markup, cut into pieces
// anywhere, and under rules that no real language has.
import elision { Elision, Merge, Piece, Rules }
import html
import random
import ../demo/french

const words: List<Text> = [
  "de", "De", "à", "À", "le", "LE", "Le", "les", "des", "lequel", "ce", "que", "ami", "Été",
  "hibou", "l'", "a", "b",
]

const spaces: List<Text> = [" ", " ", " ", " ", " ", " ", " ", "", "\n", "&nbsp;", "\u{a0}", " \n "]

const clutter: List<Text> = [
  "<b>",
  "</b>",
  "<b>",
  "</b>",
  "<br>",
  "<0>",
  "</0>",
  `<a title="de ami">`,
  "<!-- à le -->",
  "<script>",
  "</script>",
  "<title>",
  "<",
  "</",
  ">",
  "&",
  ";",
  "&#x20",
  "&#39;",
  "«",
  "\"",
  "'",
  "’",
  ".",
  ",",
  "-",
  "\u{2068}",
  "\u{301}",
]

fn pick(edit rng: random.Rng, choices: [Text]) -> Text { choices[rng.below(choices.size)] }

fn jumble(edit rng: random.Rng) -> List<Piece> {
  var pieces = List<Piece>(), text = ""
  for _ in 0..rng.below(9) {
    for choices in [words, clutter, spaces, clutter] {
      if choices == clutter and rng.below(5) > 0 { continue }
      for char in pick(edit rng, choices).chars {
        text.push_char(char)
        if rng.below(30) == 0 { pieces.push(marked(edit rng, replace(edit text, ""))) }
      }

      if rng.below(4) == 0 { pieces.push(marked(edit rng, replace(edit text, ""))) }
    }
  }

  pieces + [marked(edit rng, text)]
}

fn marked(edit rng: random.Rng, take text: Text) -> Piece {
  match rng.below(10) {
    0 => :pronoun(text)
    1 => :protected(text)
    2..=5 => :inserted(text)
    else => :fixed(text)
  }
}

// One rule's result is often another's input here.
fn tangled_rules(edit rng: random.Rng) -> Rules {
  full: List<Text> = ["de", "à", "le", "a", "b"]
  var elisions = List<Elision>(), merges = List<Merge>()
  for _ in 0..3 {
    elisions.push(Elision {
      word: pick(edit rng, full),
      becomes: pick(edit rng, ["l'", "a'", "ce", "Ami"]),
    })

    merges.push(Merge {
      first: pick(edit rng, full),
      second: "l'",
      becomes: pick(edit rng, ["l'", "a’"]),
    })
  }

  for _ in 0..15 {
    merges.push(Merge {
      first: pick(edit rng, full + ["ce"]),
      second: pick(edit rng, full + ["ce"]),
      becomes: pick(edit rng, full + ["Le"]),
    })
  }

  Rules.new("aeh", elisions, merges, ["hibou"])
}

fn joined(pieces: [Piece]) -> Text { pieces.map(piece => piece.text()).join("") }

// Each tag and comment that a browser would find, as it's written.
fn tags_in(source: Str) -> List<Text> {
  var tags = List<Text>(), tokens = html.tokenizer(source), start = 0
  while tokens.next() is some(token) {
    if token is not :text(_) { tags.push(source[start..tokens.position]) }
    start = tokens.position
  }

  tags
}

fn without_spaces(text: Str) -> Text {
  text.replace(" ", "").replace("\n", "").replace("\u{a0}", "")
}

// Returns whether the sentence changed.
fn expect_rules_hold(pieces: [Piece], rules: Rules) -> Bool {
  once = elision.resolve_pieces(pieces, rules)
  text = joined(once)
  expect elision.resolve_pieces(once, rules) == once
  expect elision.resolve([:fixed(text)], rules) == text
  expect tags_in(text) == tags_in(joined(pieces))
  expect text.count("<0>") == joined(pieces).count("<0>")
  for index, piece in pieces {
    // A piece can hold part of a character reference, which isn't a word of its own.
    if piece is :protected(title) and not joined(pieces).has('&') {
      expect once[index] is :protected(kept) and without_spaces(kept) == without_spaces(title)
    }
  }

  once != pieces
}

test "tags and titles are intact, and a second pass changes nothing" (seed: u32) {
  var rng = random.new(seed), changed = 0
  for rules in [french.rules(), tangled_rules(edit rng)] {
    for _ in 0..200 {
      if expect_rules_hold(jumble(edit rng), rules) { changed += 1 }
    }
  }

  expect changed > 0
}

test "the same holds for any pieces at all" (pieces: List<Piece>) {
  _ = expect_rules_hold(pieces, french.rules())
}

test "a new spelling can't complete a tag or a character reference" {
  start = each("<à ", "</à ", "&à ", "&#x20à ")
  expect elision.resolve([:fixed(start), :inserted("le chat>;")], french.rules())
    == "{start}le chat>;"
}
