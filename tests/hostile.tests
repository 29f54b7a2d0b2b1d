// Checks the rules that must always hold on jumbles of words and broken markup, cut into pieces
// anywhere, and under rules that no real language has.
import elision { Elision, Merge, Piece, Rules, SoundedPiece }
import html
import random
import unicode
import ../demo/french
import ../src/markup
import ./changes { Language, french_language }
import ./generators { jumble, pick, sounded }
import ./helpers { bare, checked_pass, joined, silent }

const any_clutter: List<Text> = [
  "<b>",
  "</b>",
  "<b>",
  "</b>",
  "<br>",
  "<sup>",
  "</sup>",
  "<q>",
  "</q>",
  "<0>",
  "</0>",
  "<19>",
  "</19>",
  "<2/>",
  "</>",
  `<a title="de ami">`,
  "<!-- à le -->",
  "<script>",
  "</script>",
  "<style>de ",
  "</style>",
  "<title>",
  "<",
  "</",
  ">",
  "&",
  ";",
  "&#x20",
  "&#39;",
  "«",
  "\"",
  "'",
  "’",
  "‘",
  ".",
  ",",
  "-",
  "·",
  "(",
  "\u{2068}",
  "\u{301}",
]

// One rule's result is often another's input here.
fn tangled_language(edit rng: random.Rng) -> Language {
  full: List<Text> = ["de", "à", "le", "a", "b"]
  var elisions = List<Elision>(), merges = List<Merge>()
  for _ in 0..3 {
    elisions.push(Elision {
      word: pick(edit rng, full),
      becomes: pick(edit rng, ["l'", "a'", "ce", "Ami"]),
    })

    merges.push(Merge {
      first: pick(edit rng, full),
      second: "l'",
      becomes: pick(edit rng, ["l'", "a’"]),
    })
  }

  for _ in 0..15 {
    merges.push(Merge {
      first: pick(edit rng, full + ["ce"]),
      second: pick(edit rng, full + ["ce"]),
      becomes: pick(edit rng, full + ["Le"]),
    })
  }

  Language { elisions, merges }
}

// All that a reader doesn't see, in order and as it's written: each tag and comment that a browser
// would find, the code in scripts and style sheets, numbered tags, and invisible characters.
fn markup_in(source: Str) -> List<Text> {
  var found = List<Text>(), tokens = html.tokenizer(source), start = 0, is_code = false
  while tokens.next() is some(token) {
    written = source[start..tokens.position]
    if token is :text(_) and not is_code {
      found.append(markup_in_text(written))
    } else {
      found.append(markup_in_tag(written))
    }

    is_code = token is :start(tag) and tag.name is "script" | "style"
    start = tokens.position
  }

  found + markup_in_tag(source[start..])  // This is a tag that never ends, if it's anything.
}

// The tokenizer skips </>, so that comes at the start of whatever follows it.
fn markup_in_tag(written: Str) -> List<Text> {
  rest = written.strip_prefix("</>") else return [written]
  ["</>"] + markup_in_tag(rest)
}

fn markup_in_text(text: Str) -> List<Text> {
  var found = List<Text>(), rest = text
  while rest.next_char() is some(char) {
    if unicode.is_default_ignorable(char) { found.push("{char}") }
    if char == '<' and rest.cut('>') is (name, some(_)) and name.trim_chars(tag_number).is_empty() {
      found.push("<{name}>")
    }
  }

  found
}

const tag_number = ascii_set("/0123456789")

test markup_in {
  "<0>a<b>b</b><19></19></0><2/>" => ["<0>", "<b>", "</b>", "<19>", "</19>", "</0>", "<2/>", ""]
  "<title><0>a</0></>\u{2068}"    => ["<title>", "<0>", "</0>", "</>", "\u{2068}", ""]
  "</><b></>"                     => ["</>", "<b>", "</>", ""]
  "<style>de le</style>a<b c"     => ["<style>", "de le", "</style>", "<b c"]
}

// The bytes of each piece, less those that spell a space. A piece may hold just a part of one, such
// as the end of "&nbsp;".
fn without_spaces(pieces: [Piece]) -> List<List<u8>> {
  spaces_seen = markup.read(joined(pieces)).glyphs.filter(glyph => glyph.char.is_space())
  var texts = List<List<u8>>(), at = 0
  for piece in pieces {
    var kept = List<u8>()
    for byte in piece.text().bytes {
      if not spaces_seen.any(space => space.start <= at < space.end) { kept.push(byte) }
      at += 1
    }

    texts.push(kept)
  }

  texts
}

// Returns the resolved pieces.
fn expect_rules_hold(given: [SoundedPiece], rules: Rules, language: Language) -> List<Piece> {
  (pieces, once) = (bare(given), checked_pass(given, rules))
  expect markup_in(joined(once)) == markup_in(joined(pieces))
  expect changes.is_allowed(pieces, once, language)

  (before, after) = (without_spaces(pieces), without_spaces(once))
  for index, piece in pieces {
    if piece is :protected(_) {
      expect once[index] is :protected(_) and after[index] == before[index]
    }
  }

  once
}

test "only small words change, marks are respected, and a second pass changes nothing" (seed: u32) {
  var rng = random.new(seed), changed = 0, changed_by_sounds = 0
  tangled = tangled_language(edit rng)
  tangled_rules = Rules.new("aeh", tangled.elisions, tangled.merges, ["hibou"])
  for (rules, language) in [(french.rules(), french_language), (tangled_rules, tangled)] {
    for _ in 0..200 {
      pieces = jumble(edit rng, any_clutter)
      once = expect_rules_hold(silent(pieces), rules, language)
      if once != pieces { changed += 1 }

      with_sounds = sounded(edit rng, pieces, has_sounds: true)
      if expect_rules_hold(with_sounds, rules, language) != once { changed_by_sounds += 1 }
    }
  }

  expect changed > 0 and changed_by_sounds > 0
}

test "no pieces at all can break the rules that must always hold" (pieces: List<Piece>) {
  _ = expect_rules_hold(silent(pieces), french.rules(), french_language)
}

test "a new spelling can't complete a tag or a character reference" {
  start = each("<à ", "</à ", "&à ", "&#x20à ")
  expect elision.resolve([:fixed(start), :inserted("le chat>;")], french.rules())
    == "{start}le chat>;"
}
