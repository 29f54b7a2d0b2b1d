fn elided(word: Str, next: Str, sound: Sound? = none) -> Text {
  rules = Rules.new(
    vowels: "aeiouhœ",
    elisions: [
      Elision { word: "de", becomes: "d'" },
      Elision { word: "si", becomes: "s'", only_before: ["il", "ils"] },
      Elision { word: "ce", becomes: "c'", only_before: ["est"] },
      Elision { word: "ce", becomes: "cet" },
    ],
    blocks_elision: ["hibou", "Haute", "héro*", "onze", "hyène"],
    allows_elision: ["Yves", "héroï*", "hyène", "onze*"],
  )

  rules.elided(spelling.key_of(word), spelling.key_of(next), sound)?.text else word
}

test elided {
  "de", "Anne"          => "d'"
  "de", "Évreux"        => "d'"
  "de", "E\u{301}vreux" => "d'"
  "de", "Œdipe"         => "d'"
  "de", "homme"         => "d'"
  "de", "Paris"         => "de"
  "de", ""              => "de"
  "par", "Anne"         => "par"
  "si", "il"            => "s'"
  "si", "il/elle"       => "s'"
  "si", "il·elle"       => "s'"
  "si", "il(s)"         => "s'"
  "si", "elle"          => "si"
  "si", "illustre"      => "si"
  "si", "Yves"          => "si"
  "ce", "est"           => "c'"
  "ce", "ami"           => "cet"
}

test "a vowel sound counts as a vowel, but a rule for certain words still needs one of them" {
  next = each("Ypres", "1", "Paris", "Anne")
  expect elided("de", next, :vowel) == "d'" and elided("ce", next, :vowel) == "cet"
  expect elided("si", next, :vowel) == "si"
  expect elided("si", "il", :vowel) == "s'" and elided("ce", "est", :vowel) == "c'"
}

test "nothing elides before a consonant sound, whatever the rules list" {
  word = each("de", "si", "ce")
  expect elided(word, each("Anne", "Harry", "Yves", "il", "est"), :consonant) == word
}

test "a listed word blocks elision even if it has a vowel sound" {
  expect elided("de", each("hibou", "Haute-Savoie", "héros", "onze"), :vowel) == "de"
  expect elided("de", "héroïne", :vowel) == "d'"
}

test "an exception is a whole word, or the first part of a compound" {
  expect elided("de", each("hibou", "HIBOU", "Haute-Savoie")) == "de"
  expect elided("de", "Hauterive") == "d'"
  expect elided("de", "Yves") == "d'" and elided("de", "Yokohama") == "de"
}

test "the closer exception decides, and a tie blocks" {
  expect elided("de", "héros") == "de" and elided("de", "héroïne") == "d'"
  expect elided("de", "onze") == "de"
  expect elided("de", "hyène") == "de"
}

test "the order of the exceptions doesn't matter" {
  de = Elision { word: "de", becomes: "d'" }
  entries: List<Text> = ["h*", "hibou"]
  rules = Rules.new("h", [de], [], each(entries, entries.reversed()), ["hi*"])
  expect rules.elided("de", "hibou") is none and rules.elided("de", "hiver") is not none
}

test "a vowel may be listed as a capital" {
  expect Rules.new("A", [Elision { word: "de", becomes: "d'" }]).elided("de", "ami") is not none
}

test "a rule for certain words applies before just those, and those that a * covers" {
  stems: List<Text> = ["a", "b", "ab"]
  words = stems + stems.flat_map(first => stems.flat_map(last => [first + last, "{first}-{last}"]))
  for entry in words {
    whole = Rules.new(elisions: [Elision { word: "si", becomes: "s'", only_before: [entry] }])
    start = Rules.new(elisions: [Elision { word: "si", becomes: "s'", only_before: ["{entry}*"] }])
    for word in words {
      expect (whole.elided("si", word) is not none) == (word == entry)
      expect (start.elided("si", word) is not none) == word.starts_with(entry)
    }
  }
}

test "a blocking word also blocks a rule that names it" {
  elisions = [Elision { word: "si", becomes: "s'", only_before: ["il*"] }]
  rules = Rules.new(elisions: elisions, blocks_elision: ["ilot"])
  expect rules.elided("si", "ils") is not none and rules.elided("si", "ilot") is none
}

test "an accented vowel doesn't stand for the plain one" {
  rules = Rules.new("é", [Elision { word: "de", becomes: "d'" }])
  expect rules.elided("de", "été") is not none and rules.elided("de", "eau") is none
}

test "a rule has to be made of single words" {
  bad = each("", "de l'", "<b>", "*", "a*b")
  expect Rules.new("a", [Elision { word: bad, becomes: "d'" }]) fails :not_a_word(_)
  expect Rules.new("a", [Elision { word: "de", becomes: bad }]) fails :not_a_word(_)
  expect Rules.new(blocks_elision: [bad]) fails :not_a_word(_)
  expect Rules.new(allows_elision: [bad]) fails :not_a_word(_)
  expect Rules.new("a, e") fails :not_a_letter(',')
}

test "an elided word can't elide again" {
  ce = Elision { word: "ce", becomes: "cet" }
  expect Rules.new("a", [ce, Elision { word: "Cet", becomes: "c'" }]) fails :already_elided("cet")
  expect Rules.new("a", [Elision { word: "l'", becomes: "le" }]) fails :already_elided("l'")
}

test "two words merge only in the order that the rule gives" {
  rules = Rules.new(merges: [Merge { first: "À", second: "le", becomes: "au" }])
  expect rules.merged("à", "le")?.text == "au"
  expect rules.merged("le", "à") is none and rules.merged("a", "le") is none
}

test "of two merges that fit, the first one listed applies" {
  du = Merge { first: "de", second: "le", becomes: "du" }
  rules = Rules.new(merges: [du, Merge { ..du, becomes: "del" }])
  expect rules.merged("de", "le")?.text == "du"
}

fn merge_rules(first: Str, second: Str, becomes: Str) -> Rules {
  Rules.new(merges: [Merge { first, second, becomes }])
}

test "a merge can't add an apostrophe or lose one" {
  expect merge_rules("di", "l’", "dell'").merged("di", "l'")?.text == "dell'"
  expect merge_rules("de", "l'", "du") fails :apostrophes_differ(_)
  expect merge_rules("di", "lo", "dell'") fails :apostrophes_differ(_)
  expect merge_rules("d'", "el", "del") fails :already_elided("d'")
  expect merge_rules("de", "la", "de la") fails :not_a_word("de la")
}

test "an error names the word at fault" {
  expect "{RuleError.not_a_word("de l'")}" == `"de l'" isn't a single word`
  expect "{RuleError.not_a_letter(',')}" == `"," isn't a letter, so it can't be a vowel`
  expect "{RuleError.already_elided("l'")}"
    == `"l'" is already elided, so no rule can start with it`

  error = RuleError.apostrophes_differ(Merge { first: "de", second: "l'", becomes: "du" })
  expect "{error}" == `"l'" and "du" must both end in an apostrophe, or neither`
}
