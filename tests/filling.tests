// Checks the rules that must always hold of templates, on jumbles of words, placeholders and broken
// markup. What a browser would find is worked out from the filled text alone.
import elision { Mark, Piece, Rules, SoundedPiece, Template, Value }
import html
import random
import ../demo/french
import ./generators { any_sound, pick }
import ./helpers { bare }

const words: List<Text> = [
  "de ",
  "De ",
  "à ",
  "le ",
  "Le ",
  "les ",
  "ami",
  "hibou",
  " ",
  "\n",
  "\t",
  "l'",
  "«",
  "\{",
  "}",
  "é",
]

const clutter: List<Text> = [
  "<b>",
  "</b>",
  "<br>",
  "<q>",
  "<0>",
  "</0>",
  "</>",
  "<a ",
  "<a b=",
  `<a b="`,
  `<a b="`,
  "<a b='",
  ` c="`,
  ` onclick="`,
  "\"",
  "'",
  `">`,
  `">`,
  "'>",
  ">",
  "/>",
  "=",
  "<",
  "</",
  "<1",
  "&",
  "&#",
  "&am",
  "p;",
  ";",
  "&amp;",
  "<!--",
  "-->",
  "<!",
  "<script>",
  "</script>",
  "<style/>",
  "<title>",
  "</title>",
  "</ti",
  "tle>",
  "<textarea>",
  "<iframe>",
  "</iframe>",
  "<xmp>",
  "<svg>",
  "</svg>",
  "<desc>",
  "<![CDATA[",
  "]]>",
]

// Each could finish some of the clutter.
const endings: List<Text> = ["b", "amp", "amp;", "t", "tle", "39", "2", "/", "!--", "--", "]]"]

const names: List<Text> = ["a", "b", "c"]

// A template as its author thinks of it. A placeholder is an inserted piece that holds its name.
fn draft(edit rng: random.Rng) -> List<Piece> {
  var pieces = List<Piece>()
  for _ in 0..1 + rng.below(4) {
    pieces.push(:fixed(jumbled(edit rng, [words, words, clutter])))
    marked = pick(edit rng, ["le ", "Les ", "ami"] + [pick(edit rng, clutter)])
    pieces.push(match rng.below(8) {
      0 => :pronoun(marked)
      1 => :protected(marked)
      else => :inserted(pick(edit rng, names))
    })
  }

  pieces + [Piece.fixed(jumbled(edit rng, [words, clutter]) + pick(edit rng, ["", `">`, "'>"]))]
}

fn jumbled(edit rng: random.Rng, kinds: [List<Text>]) -> Text {
  var text = ""
  for _ in 0..rng.below(4) {
    kind = rng.below(kinds.size)
    text.add(pick(edit rng, kinds[kind]))
  }

  text
}

// `spelled` says how to write the template's own text.
fn written(pieces: [Piece], spelled: fn(Str) -> Text) -> Text {
  pieces
    .map(piece => match piece {
      :fixed(text) => spelled(text).replace("\{", "\{\{").replace("}", "}}")
      :inserted(name) => "\{{name}}"
      :pronoun(text) => "\{pronoun:{spelled(text)}}"
      :protected(text) => "\{protected:{spelled(text)}}"
    })
    .join("")
}

fn plain_values(edit rng: random.Rng) -> Map<Text, Value> {
  var values = Map<Text, Value>()
  for name in names {
    text = jumbled(edit rng, [words, clutter, endings])
    values[name] = Value {
      text,
      mark: [Mark.ordinary, :ordinary, :pronoun, :protected][rng.below(4)],
    }
  }

  values
}

// Calls `check` on the drafts that are accepted as HTML, which has to be a fair share of them.
fn with_accepted(seed: u32, check: fn([Piece], Template, Map<Text, Value>)) {
  var rng = random.new(seed), accepted = 0
  for _ in 0..200 {
    pieces = draft(edit rng)
    template = Template.html(written(pieces, text => text)) catch _ { continue }
    check(pieces, template, plain_values(edit rng))
    accepted += 1
  }

  expect accepted > 20
}

// It's in no word list, and has nothing to escape.
fn stand_in(name: Str) -> Text { "⟦{name}⟧" }

// Each tag with its attributes, each comment, and the text between them, as a browser has them.
fn seen(source: Str) -> List<(Text, Text)> {
  var found: List<(Text, Text)> = [("text", "")]
  for token in html.tokens(source) {
    match token {
      :text(text) => found[found.size - 1].1.add(text)
      :start(tag) => {
        found.push(("<{tag.name} {tag.is_self_closing}", ""))
        for (name, value) in tag.attributes { found.push(("attribute {name}", value)) }
      }
      :end(name) => found.push(("</{name}", ""))
      :comment(text) => found.push(("comment {text}", ""))
    }

    if token is not :text(_) { found.push(("text", "")) }
  }

  found
}

test "a plain value changes no tag or attribute, and is seen as it was given" (seed: u32) {
  rules = french.rules()
  with_accepted(seed, (pieces, template, values) => {
    harmless =
      pieces.map(piece => if piece is :inserted(name) { stand_in(name) } else { piece.text() })
    var expected = seen(harmless.join(""))
    for name, value in values {
      for edit (_, text) in expected { text = text.replace(stand_in(name), value.text) }
    }

    expect seen(elision.fill(template, values, Rules.new())) == expected

    // With rules, only the text differs.
    resolved = seen(elision.fill(template, values, rules))
    expect resolved.filter(((kind, _)) => kind != "text")
      == expected.filter(((kind, _)) => kind != "text")
  })
}

fn escaped(text: Str, is_in_attribute: Bool) -> Text {
  text.char_list()
    .map(char => match char {
      '&' => "&amp;"
      '<' => "&lt;"
      '>' => "&gt;"
      '"' if is_in_attribute => "&quot;"
      '\'' if is_in_attribute => "&#39;"
      else => "{char}"
    })
    .join("")
}

fn by_hand(pieces: [Piece], values: Map<Text, Value>) -> List<SoundedPiece> {
  harmless = List.filled_by(pieces.size, at => {
    if pieces[at] is :inserted(_) { stand_in("{at}") } else { pieces[at].text() }
  })

  shown = seen(harmless.join("")).filter(((kind, _)) => kind == "text")
  List.filled_by(pieces.size, at => {
    :inserted(name) = pieces[at] else return SoundedPiece { piece: pieces[at] }
    value = values.get(name) else panic("each name has a value")
    text = escaped(value.text, not shown.any(((_, run)) => run.contains(harmless[at])))
    piece: Piece = match value.mark {
      :ordinary => :inserted(text)
      :pronoun => :pronoun(text)
      :protected => :protected(text)
    }

    SoundedPiece { piece, sound: value.sound }
  })
}

test "a filled template gives what its pieces would, cut and escaped by hand" (seed: u32) {
  rules = french.rules()
  var rng = random.new(seed)
  with_accepted(seed, (pieces, template, silent) => {
    expect elision.fill(template, silent, rules)
      == elision.resolve(bare(by_hand(pieces, silent)), rules)

    var sounded = copy silent
    for _, edit value in sounded { value.sound = any_sound(edit rng) }
    expect elision.fill(template, sounded, rules)
      == elision.resolve_sounded(by_hand(pieces, sounded), rules)
  })
}

fn as_references(text: Str) -> Text { text.char_list().map(char => "&#{Int(char)};").join("") }

// Puts a <br> before each line ending or tab of the template's own that has only spaces between it
// and a placeholder.
fn with_br_after_placeholders(pieces: [Piece]) -> Text {
  var source = written(pieces, as_references)
  for name in names {
    for count in 0..=3 {
      before = "\{{name}}{as_references(" ".repeat(count))}"
      for ending in [as_references("\n"), as_references("\t")] {
        source = source.replace(before + ending, "{before}<br>{ending}")
      }
    }
  }

  source
}

fn with_br_inside(value: Value) -> Value {
  if not (value.text.has('\n') or value.text.has('\t')) { return value }
  text = escaped(value.text, false).replace("\n", "<br>\n").replace("\t", "<br>\t")
  Value { ..value, text, is_trusted_markup: true }
}

test "plain text is worded like HTML that shows the same characters and lines" (seed: u32) {
  rules = french.rules()
  var rng = random.new(seed)
  for _ in 0..200 {
    (pieces, values) = (draft(edit rng), plain_values(edit rng))
    as_text = Template.plain_text(written(pieces, text => text))
    as_html = Template.html(with_br_after_placeholders(pieces))
    html_values = Map.of_pairs(values.map((name, value) => (name, with_br_inside(value))))
    expect elision.fill(as_text, values, rules)
      == html.unescape(elision.fill(as_html, html_values, rules).replace("<br>", ""))
  }
}

// The tab, and Unicode's line endings.
const separators: List<Text> = [
  "\t",
  "\n",
  "\r",
  "\r\n",
  "\u{b}",
  "\u{c}",
  "\u{85}",
  "\u{2028}",
  "\u{2029}",
]

// What may come between a placeholder and the line ending that's right after it.
const blanks: List<Text> = [" ", "\u{a0}", "\u{202f}", "\u{2069}", `{pronoun: }`, `{protected: }`]

const bare_words: List<Text> = ["de", "à", "le", "Les", "ce", "l'", "ami", "«", " ", " ", "<br>"]

fn separators_in(text: Str) -> List<Char> {
  text.char_list().filter(char => separators.has("{char}"))
}

test "plain text never loses a line ending or a tab in a value or right after one" (seed: u32) {
  rules = french.rules()
  var rng = random.new(seed)
  for _ in 0..200 {
    var template = "", values = Map<Text, Value>(), expected = ""
    for name in names {
      text = jumbled(edit rng, [bare_words, bare_words, separators])
      values[name] = Value { text, mark: Mark.all[rng.below(3)], sound: any_sound(edit rng) }
      after = jumbled(edit rng, [blanks, separators, ["\{pronoun:\n}"]])
      template.add(jumbled(edit rng, [bare_words]) + "\{{name}}{after}")
      expected.add(text + after)
    }

    filled = elision.fill(Template.plain_text(template + "ami"), values, rules)
    expect separators_in(filled) == separators_in(expected)
  }
}

test "trusted markup that's accepted leaves the tags after it as they were" (seed: u32) {
  var rng = random.new(seed), accepted = 0
  for _ in 0..400 {
    before = pick(edit rng, ["", "<p>", "<title>", "<textarea>", "<svg>", "<math>", "<svg><desc>"])
    after = "|<style/><b>&amp;</b></style></title></textarea><g></desc><g></svg><g>"
    text = jumbled(edit rng, [clutter]) + pick(edit rng, ["", "</b>", "</svg>", "-->", "</title>"])
    values: Map<Text, Value> = Map.of_pairs([("x", Value { text, is_trusted_markup: true })])
    filled = elision.fill(Template.html("{before}\{x}{after}"), values, Rules.new()) catch _ {
      continue
    }

    expect filled == before + text + after
    expect tokens_after_bar(filled) == tokens_after_bar(before + after)
    accepted += 1
  }

  expect accepted > 10
}

fn tokens_after_bar(source: Str) -> List<html.Token>? {
  tokens = html.tokens(source)
  at = try tokens.find_where(token => token is :text(text) and text.contains("|"))
  tokens[at + 1..].filter(token => token is not :text(_))
}

test "any text is refused at a brace, or else fills with plain values" (text: Text, value: Text) {
  template = Template.html(text) catch error {
    expect text.char_list()[error.position - 1] is '{' | '}'
    return
  }

  values = Map.of(template.names(), name => (name, Value { text: value }))
  expect elision.fill(template, values, french.rules()) succeeds
}
