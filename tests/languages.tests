// The same engine with other languages' rules.
import elision { Elision, Merge, Piece, Rules, Template, Value }
import unicode
import ../demo/french
import ./helpers { filled, with_x }
import ./other_rules { catalan, italian }

fn after(template: Str, value: Str, rules: Rules) -> Text {
  elision.resolve([:fixed(template), :inserted(value)], rules)
}

test "Italian merges a preposition with an elided article" {
  rules = Rules.new(vowels: "aeiouh", elisions: [Elision { word: "lo", becomes: "l’" }], merges: [
    Merge { first: "di", second: "lo", becomes: "dello" },
    Merge { first: "di", second: "l'", becomes: "dell’" },
  ])

  expect after("di ", "lo studente", rules) == "dello studente"
  expect after("di ", "<b>lo amico</b>", rules) == "dell’<b>amico</b>"
  expect after("Di ", "<b>l'amico</b>", rules) == "Dell’<b>amico</b>"
  expect after("di ", "l' amico", rules) == "dell’ amico"
}

test "a merge with an elided article keeps a headline's capitals" {
  rules = Rules.new(
    "a",
    [Elision { word: "lo", becomes: "l'" }],
    [Merge { first: "a", second: "l'", becomes: "all'" }],
  )
  expect after("A ", "LO AMICO", rules) == "ALL'AMICO"
}

test "a sentence in capitals comes back in capitals, and one in title case doesn't" {
  rules = Rules.new(
    vowels: "aeiou",
    elisions: [
      Elision { word: "lo", becomes: "l'" },
      Elision { word: "la", becomes: "l'" },
      Elision { word: "e", becomes: "ed", only_before: ["a*"] },
    ],
    merges: [
      Merge { first: "a", second: "lo", becomes: "allo" },
      Merge { first: "a", second: "l'", becomes: "all'" },
      Merge { first: "di", second: "lo", becomes: "dello" },
      Merge { first: "di", second: "l'", becomes: "dell'" },
    ],
  )

  words: List<Text> = [
    each("Noi ", "E "),
    each("A ", "Di "),
    each("Lo ", "La "),
    each("Amica", "Zio"),
  ]
  resolved = elision.resolve(words.map(word => Piece.fixed(word)), rules)
  capitals = words.map(word => Piece.fixed(unicode.upper(word)))

  // Two lone capitals don't show whether it's a headline.
  expect elision.resolve(capitals, rules) == unicode.upper(resolved).replace("ED A ", "Ed A ")
  expect resolved.split_in(ascii_set(" '")).all(word => word[1..] == unicode.lower(word[1..]))
}

test "a one-letter word before an acronym only goes to capitals in a headline" {
  rules = italian()
  eni = Value { text: "ENI", mark: each(:ordinary, :protected) }
  expect filled(Template.html(`E {x} ha risposto.`), [("x", eni)], rules) == "Ed ENI ha risposto."
  expect with_x(`A {x} va il premio.`, "AIRC", rules) == "Ad AIRC va il premio."
  expect with_x(`<h1>VITA E <a href="/o">{x}</a></h1><p>Un libro</p>`, "OPERE", rules)
    == `<h1>VITA ED <a href="/o">OPERE</a></h1><p>Un libro</p>`
}

test "a merge goes to capitals whatever is around it, even if its first word elided" {
  expect with_x(`À {x} et ailleurs`, "LE HAVRE") == "AU HAVRE et ailleurs"

  rules = italian([Merge { first: "ad", second: "il", becomes: "al" }])
  expect with_x(`A {x} va il premio.`, "IL MULINO", rules) == "AL MULINO va il premio."
  expect with_x(`A {x} va il premio.`, "Il Mulino", rules) == "Al Mulino va il premio."
}

test "Catalan's articles start with a vowel, so they block the preposition's elision" {
  rules = catalan()
  expect after("de ", "el pare", rules) == "del pare"
  expect after("de ", "el home", rules) == "de l'home"
  expect after("de ", "Andorra", rules) == "d'Andorra"
}

test "a Catalan word with l·l isn't taken for the word before its dot" {
  rules = catalan()
  expect with_x(`forma de {x}`, "el·lipse", rules) == "forma d'el·lipse"
  expect with_x(`de el {x}`, "el·lipsoide", rules) == "de l'el·lipsoide"
  expect with_x(`DE EL {x}`, "EL·LIPSOIDE", rules) == "DE L'EL·LIPSOIDE"
  expect with_x(`de {x}`, "el pare", rules) == "del pare"
  expect with_x(`la {x}`, "il·lusió", rules) == "l'il·lusió"
  expect with_x(`si {x}`, "il·elle") == "s'il·elle"
}

test "a word with a middle dot or an & can be listed" {
  expect with_x(`la {x}`, "il·lusió", catalan([each("il·lusió", "il·l*")])) == "la il·lusió"

  rules = Rules.new("aeiouhæœ", french.elisions, french.merges, blocks_elision: ["H&M"])
  expect with_x(`de {x}`, "H&M", rules) == "de H&amp;M"
  expect filled(Template.plain_text(`de {x}`), [("x", Value { text: "H&M" })], rules) == "de H&M"
}

test "Portuguese only merges" {
  rules = Rules.new(merges: [Merge { first: "a", second: "a", becomes: "à" }])
  expect after("A ", "a escola", rules) == "À escola"
}

// No real language has these elisions, which change whether a word starts with a vowel.
test "a word is settled against its neighbor's final spelling" {
  rules = Rules.new(
    vowels: "aeiouh",
    elisions: [
      Elision { word: "lo", becomes: "l'" },
      Elision { word: "el", becomes: "hibou" },
      Elision { word: "tu", becomes: "otto" },
    ],
    merges: [
      Merge { first: "di", second: "lo", becomes: "dello" },
      Merge { first: "di", second: "l'", becomes: "dell'" },
      Merge { first: "di", second: "i", becomes: "di" },
    ],
    blocks_elision: ["hibou", "i"],
  )

  // Once "lo" has merged, the word after it starts its piece, and so it elides in turn.
  expect after("di ", "lo el amico", rules) == "dello hibou amico"
  expect after("di ", "lo tu amico", rules) == "dell'otto amico"
  expect after("di ", "i i lo el amico", rules) == "dello hibou amico"
}
