// Tries every way that a word, a mark or a break can be written. The lists here come from the
// standards and from usage, and not from the code.
import elision { Elision, Rules }
import unicode
import ../demo/french
import ./helpers { resolved, said }

const small_words: List<Text> =
  french.elisions.map(rule => rule.word) + ["à", "les", "des", "lequel"]

const hyphens: List<Text> = ["-", "\u{2010}", "\u{2011}"]

// The symbols that RFC 3986 allows in a link and RFC 5322 in an e-mail address, apart from the
// apostrophe, and then the dots of Catalan and of inclusive French.
const inner_symbols = "-._~:/?#[]@!$&()*+,;=%^`\{|}·•‧∙⋅⸱・"

test "a word or an address stays whole, whatever symbols are inside it" {
  rules = french.rules()
  symbols = inner_symbols.char_list().map(symbol => "{symbol}")
  for inside in symbols + symbols.flat_map(first => symbols.map(second => first + second)) {
    for small in small_words {
      for value in ["x{inside}{small}", "{small}{inside}x", "{small}{inside}<b>{small}</b>"] {
        expect elision.resolve([:fixed("à "), :inserted(value), :fixed(" à Paris")], rules)
          == "à {value} à Paris"
      }
    }
  }
}

test "a small word still changes after a symbol that isn't inside a word" {
  start = each("(", "*", "a (", "a, ", "a – ", "a–", "a—", "…", "a…", "a→", "a«", "a<br>(")
  expect said("{start}de [Anne]") == "{start}d'Anne"
  end = each("?", ".", ")", ", a", "?) a", "—a", "?<br>a")
  expect said("à [lequel]{end}") == "auquel{end}"
}

// Each way to cut a word in two.
fn halves(word: Str) -> List<(Text, Text)> {
  List.filled_by(word.char_count() - 1, at => {
    start = word.first_chars(at + 1)
    (copy start, copy word[start.size..])
  })
}

test "a listed word blocks elision, whatever is raised or lowered in it or after it" {
  tag = each("sup", "sub")
  note = each("1", "12", "a", "MD", "[3]", "note 4", `<a href="#5">5</a>`)
  for word in ["Hongrie", "hibou", "huitième", "onze"] {
    raised_ends = halves(word).map(((start, end)) => "{start}<{tag}>{end}</{tag}>")
    for written in raised_ends + [word] {
      for value in [written, "{written}<{tag}>{note}</{tag}>"] {
        expect elision.resolve([:fixed("de le "), :inserted(value)], french.rules()) == "du {value}"
      }
    }
  }

  raised = "<{tag}>{note}</{tag}>"
  for (value, expected) in [("Le Havre", "du Havre"), ("Hollande", "de Hollande")] {
    expect resolved([:fixed("de "), :inserted(value), :fixed(raised)]) == expected + raised
  }
}

test "a word whose end is raised or lowered is an abbreviation, and not a small word" {
  tag = each("sup", "sub")
  for (start, end) in (small_words + ["Me"]).flat_map(word => halves(word)) {
    written = "{start}<{tag}>{end}</{tag}>"
    expect said("à [{written}] il") == "à {written} il"
    expect said("{written} [Antoine]") == "{written} Antoine"
    expect said("{written} [le chat]") == "{written} le chat"
  }
}

test "small words still change inside a superscript, and before a word that has one" {
  expect said("<sup>de [le ami]</sup>") == "<sup>de l'ami</sup>"
  expect said("de <sup>[le chat]</sup>") == "du <sup>chat</sup>"
  expect said("d<sup></sup>e [Anne]<sup>1</sup>") == "d'<sup></sup>Anne<sup>1</sup>"
  expect said("si [il]<sup>1</sup>") == "s'il<sup>1</sup>"
}

// The same word in each case, with each encoding of its accents and each kind of hyphen.
fn spellings(word: Str) -> List<Text> {
  [copy word, unicode.upper(word), unicode.lower(word)]
    .flat_map(cased => [unicode.nfc(cased), unicode.nfd(cased)])
    .flat_map(encoded => hyphens.map(hyphen => encoded.replace("-", hyphen)))
}

test "an exception matches its word, however either of them is spelled" {
  de = Elision { word: "de", becomes: "d'" }
  for entry in spellings("Haute-Saône") + spellings("Haute-Saô*") {
    blocking = Rules.new("h", [de], blocks_elision: [entry])
    allowing = Rules.new("", [de], allows_elision: [entry])
    for value in spellings("Haute-Saône") {
      expect elision.resolve([:fixed("de "), :inserted(value)], blocking) == "de {value}"
      expect elision.resolve([:fixed("de "), :inserted(value)], allowing) == "d'{value}"
    }
  }
}

// Whether an entry matches a value, as each of the three lists has it.
fn matches_in_lists(entry: Str, value: Str) -> List<Bool> {
  de = Elision { word: "de", becomes: "d'" }
  [
    not elides_before(value, Rules.new("aelé", [de], blocks_elision: [entry])),
    elides_before(value, Rules.new("", [de], allows_elision: [entry])),
    elides_before(value, Rules.new("", [Elision { ..de, only_before: [entry] }])),
  ]
}

fn elides_before(value: Str, rules: Rules) -> Bool {
  elision.resolve([:fixed("de "), :inserted(value)], rules).starts_with("d'")
}

test "a word with a middle dot or an & can be listed, and only l·l hides the word before it" {
  start = each("l", "el", "EL", "a", "le", "e\u{301}", "el·l", "a&l")
  end = each("l", "la", "La", "a", "al", "é")
  for (joint, written) in [("·", "·"), ("·", "&middot;"), ("·", "<b>·</b>"), ("&", "&amp;")] {
    (word, value) = (start + joint + end, start.replace("&", "&amp;") + written + end)
    for entry in [word, "{word}*", "{start}*"] {
      expect matches_in_lists(entry, value) == [true; 3]
    }

    is_double_l = start.last_bytes(1) is "l" | "L" and joint == "·" and end[0] is 'l' | 'L'
    expect matches_in_lists(start, value) == [not is_double_l; 3]
    expect matches_in_lists(word, "{value}s") == [false; 3]
    expect matches_in_lists("{word}*", "{value}s") == [true; 3]
  }
}

test "a middle dot or an & has to be between letters, and only in a list" {
  joint = each("·", "&")
  for shape in ["#", "#a", "a#", "a#*", "a##a", "a#-a", "a-#a", "a#'", "1#a", "a#1", "a# a"] {
    expect Rules.new(blocks_elision: [shape.replace("#", joint)]) fails :not_a_word(_)
  }

  expect Rules.new("a", [Elision { word: "l{joint}l", becomes: "a" }]) fails :not_a_word(_)
  expect Rules.new("a", [Elision { word: "a", becomes: "l{joint}l" }]) fails :not_a_word(_)
}

// The quotation marks that Unicode puts in one of these categories.
fn quotation_marks(categories: [unicode.Category]) -> List<Text> {
  ranges = unicode.property_ranges("Quotation_Mark") else panic("Unicode has this property")
  var marks = List<Text>()
  for at in 0..ranges.size by 2 {
    for code in ranges[at]..=ranges[at + 1] {
      mark = Char.of(u32(code)) else panic("it's a character")
      if categories.has(unicode.category(mark)) { marks.push("{mark}") }
    }
  }

  marks
}

test "elision reaches past every opening quotation mark, and merging past none" {
  others: List<Text> = ["\"", "&laquo;", "&lsaquo;", "&ldquo;", "&bdquo;", "&quot;"]
  mark = each(quotation_marks([:initial_punctuation, :open_punctuation]) + others)
  expect said("de {mark}[Antigone]") == "d'{mark}Antigone"
  expect said("de [le {mark}ami]") == "de l'{mark}ami"
  expect said("de le {mark}[ami]") == "de l'{mark}ami"
  expect said("de {mark}[Le Monde]") == "de {mark}Le Monde"
}

test "nothing elides past a closing quotation mark" {
  mark = each(quotation_marks([:final_punctuation, :close_punctuation]) + ["\""])
  expect said("de{mark} [Anne]") == "de{mark} Anne"
}

test "a single mark opens a quotation, unless it follows a letter and so is part of a name" {
  mark = each("‘", "‛")
  expect said("de [le {mark}ami’]") == "de l'{mark}ami’"
  expect said("de [Sa{mark}id]") == "de Sa{mark}id"
}

// Unicode's line endings, from its rules for breaking lines, apart from the paragraph separator.
const line_endings: List<Text> = ["\n", "\r", "\r\n", "\u{b}", "\u{c}", "\u{85}", "\u{2028}"]

test "one line ending of any kind is a space, and two are a blank line" {
  (first, second) = (each(line_endings), each(line_endings))
  expect said("de{first}[Anne]") == "d'Anne"
  expect said("de{first}[le chat]") == "du{first}chat"

  blank = each(first + first, "{first} {second}", "\u{2029}")
  expect said("de{blank}[Anne]") == "de{blank}Anne"
  expect said("de{blank}[le chat]") == "de{blank}le chat"
}

// Those whose content HTML reads in a special way, and that don't show it as it's written.
test "attributes and comments stay as they are inside any element" {
  name = each(
    "script",
    "style",
    "iframe",
    "noembed",
    "noframes",
    "noscript",
    "template",
    "svg",
    "math",
    "select",
    "table",
  )
  hidden = each(`<a title="de [Anne]">`, `<a title="à [le chat]">`, "<!-- de [Anne] -->")
  unchanged = hidden.replace("[", "").replace("]", "")
  expect said("<{name}>{hidden}</{name}> de [Anne]") == "<{name}>{unchanged}</{name}> d'Anne"
}

// Between two letters, dots may be part of an address, as in "compare/main...de".
test "a row of dots before a word does the same as an ellipsis" {
  start = each("", "x ", "de ", "(", "« ", "x<br>")
  dots = each("..", "...", "....", ".<b>..")
  for rest in ["de [Anne]", "[le ami]", "à [le chat]", "[ami]"] {
    expect said(start + dots + rest) == said("{start}…{rest}").replace("…", dots)
  }
}

test "a single dot before a word is part of it" { expect said("[.de] est") == ".de est" }
