// Compares the package with a plain version of its rules, on sentences of a few French words.
import elision { Piece, Sound, SoundedPiece }
import random
import ../demo/french

type Kind = fixed | inserted | pronoun | protected

// `mark` is what a reader sees after the word apart from spaces: nothing, a « or a | for a break.
data Token { word: Text, kind: Kind, piece: Int, mark: Text = "", sound: Sound? = none }

const vocabulary: List<Text> = ["de", "à", "le", "les", "des", "que", "ami", "hibou", "chat"]

fn is_at_edge(tokens: [Token], at: Int) -> Bool {
  starts = if at == 0 { tokens[0].kind != :fixed } else { tokens[at - 1].piece != tokens[at].piece }
  starts or at + 1 < tokens.size and tokens[at + 1].piece != tokens[at].piece
}

table short_form(word: Str) -> Str? {
  "de"  => "d'"
  "le"  => "l'"
  "que" => "qu'"
  else  => none
}

table contraction(pair: Str) -> Str? {
  "de le"  => "du"
  "de les" => "des"
  "de des" => "de"
  "à le"   => "au"
  "à les"  => "aux"
  else     => none
}

fn allows_elision(next: Token) -> Bool {
  match next.sound {
    some(:consonant) => false
    some(:vowel) => next.word != "hibou"
    none => next.word is "à" | "au" | "aux" | "ami"
  }
}

fn elide_all(edit tokens: List<Token>) {
  for at in 0..tokens.size - 1 {
    is_before_vowel = allows_elision(tokens[at + 1])
    is_free = tokens[at].kind != :protected and tokens[at].mark != "|"
    if is_before_vowel and is_at_edge(tokens, at) and is_free {
      if short_form(tokens[at].word) is some(form) { tokens[at].word = form }
    }
  }
}

fn merge_last(edit tokens: List<Token>) -> Bool {
  for at in reverse 1..tokens.size {
    is_unmarked = tokens[at - 1..=at].all(token => token.kind is :fixed | :inserted)
    if is_unmarked
        and tokens[at - 1].mark == ""
        and is_at_edge(tokens, at)
        and contraction("{tokens[at - 1].word} {tokens[at].word}") is some(form) {
      tokens[at - 1].word = form
      tokens[at - 1].mark = tokens[at].mark
      tokens.remove(at)
      return true
    }
  }

  false
}

// Every elision in the sentence is settled before each merge.
fn expected_text(given: [Token]) -> Text {
  var tokens = copy given
  elide_all(edit tokens)
  while merge_last(edit tokens) { elide_all(edit tokens) }
  tokens.map(token => "{token.word} {token.mark}").join("").replace("' ", "'")
}

fn piece(kind: Kind, text: Str) -> Piece {
  match kind {
    :fixed => :fixed(text)
    :inserted => :inserted(text)
    :pronoun => :pronoun(text)
    :protected => :protected(text)
  }
}

// Each step is a word, and the kind of piece that starts there, if one does.
fn expect_agreement(steps: [(Text, Kind?)], rules: elision.Rules) {
  var tokens = List<Token>(), parts: List<(Kind, Text)> = [(:fixed, "")]
  for (word, new_kind) in steps {
    if new_kind is some(kind) { parts.push((kind, "")) }
    last = parts.size - 1
    parts[last].1.add("{word} ")
    tokens.push(Token { word, kind: parts[last].0, piece: last })
  }

  expect elision.resolve(parts.map(((kind, text)) => piece(kind, text)), rules)
    == expected_text(tokens)
}

test "every sentence of three words agrees with the model" {
  rules = french.rules()
  starts: List<Kind?> = [none, :fixed, :inserted, :pronoun, :protected]
  steps = vocabulary.flat_map(word => starts.map(start => (word, start)))
  for a in steps {
    for b in steps {
      for c in steps { expect_agreement([a, b, c], rules) }
    }
  }
}

test "longer sentences agree with the model" (picks: List<(u8, Kind?)>) {
  steps = picks.map(((pick, start)) => (vocabulary[Int(pick) % vocabulary.size], start))
  expect_agreement(steps, french.rules())
}

// What may follow a word, and the mark that the model has for it.
const separators: List<(Text, Text)> = [
  (" ", ""),
  (" <b>", ""),
  ("</b> ", ""),
  ("<0> </0>", ""),
  ("&nbsp;", ""),
  ("\n", ""),
  (" <!-- -->\u{2068}", ""),
  (" «", "«"),
  (" <b>«\u{a0}", "«"),
  ("<br>", "|"),
  ("\n\n", "|"),
]

// The same word as it is, with a tag inside it, and with a character reference.
fn disguises(word: Str) -> List<Text> {
  initial = word.first_chars(1)
  rest = word[initial.size..]
  [word, "{initial}<b>{rest}", "&#{Int(initial.char_list()[0])};{rest}"]
}

fn words_seen(text: Str) -> List<Text> {
  var seen = text.replace("<br>", "|").replace("\n\n", "|")
  for unseen in ["<b>", "</b>", "<0>", "</0>", "<!-- -->", "\u{2068}"] {
    seen = seen.replace(unseen, "")
  }

  for char in "dàlqahc".chars { seen = seen.replace("&#{Int(char)};", "{char}") }
  for space in ["&nbsp;", "\u{a0}"] { seen = seen.replace(space, " ") }
  for mark in ["'", "«", "|"] { seen = seen.replace(mark, " {mark} ") }
  seen.words().map(word => copy word)
}

test "sentences with markup, quotation marks and breaks agree with the model" (seed: u32) {
  rules = french.rules()
  var rng = random.new(seed)
  for _ in 0..100 {
    var tokens = List<Token>(), parts = List<(Kind, Text)>()
    for _ in 0..rng.below(9) {
      if parts.is_empty() or rng.below(2) == 0 { parts.push((Kind.all[rng.below(4)], "")) }
      last = parts.size - 1
      word = vocabulary[rng.below(vocabulary.size)]
      (separator, mark) = separators[rng.below(separators.size)]
      parts[last].1.add(disguises(word)[rng.below(3)] + separator)
      tokens.push(Token { word, kind: parts[last].0, piece: last, mark })
    }

    text = elision.resolve(parts.map(((kind, part)) => piece(kind, part)), rules)
    expect words_seen(text) == words_seen(expected_text(tokens))
  }
}

test "sentences whose values have sounds agree with the model" (seed: u32) {
  rules = french.rules()
  sounds: List<Sound?> = [none, :vowel, :consonant]
  var rng = random.new(seed)
  for _ in 0..100 {
    var tokens = List<Token>(), pieces = List<SoundedPiece>()
    for at in 0..rng.below(6) {
      kind = [Kind.fixed, :fixed, :inserted, :inserted, :pronoun, :protected][rng.below(6)]
      sound = if kind == :fixed { none } else { sounds[rng.below(3)] }
      var text = ""
      for index in 0..rng.below(4) {
        word = vocabulary[rng.below(vocabulary.size)]
        (separator, mark) = separators[rng.below(separators.size)]
        text.add(disguises(word)[rng.below(3)] + separator)
        tokens.push(Token {
          word,
          kind,
          piece: at,
          mark,
          sound: if index == 0 { sound } else { none },
        })
      }

      pieces.push(SoundedPiece { piece: piece(kind, text), sound })
    }

    expect words_seen(elision.resolve_sounded(pieces, rules)) == words_seen(expected_text(tokens))
  }
}
