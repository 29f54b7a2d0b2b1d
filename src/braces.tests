fn parts_of(template: Str) -> List<Part> { cut(template).parts.map(located => located.part) }

test parts_of {
  ""                      => []
  `de {nom}.`             => [:fixed("de "), :placeholder("nom"), :fixed(".")]
  `{0}{a_B}`              => [:placeholder("0"), :placeholder("a_B")]
  `{pronoun}`             => [:placeholder("pronoun")]
  `{pronoun:le}`          => [:pronoun("le")]
  `{protected: Ré : 2 }`  => [:protected(" Ré : 2 ")]
  `le {{dire}} {{{{x}}}}` => [:fixed(`le {dire} {{x}}`)]
  `{{{x}}}`               => [:fixed(`{`), :placeholder("x"), :fixed(`}`)]
  `{pronoun:le}}}`        => [:pronoun("le"), :fixed(`}`)]
}

test "a part's position counts characters as they're written" {
  expect cut(`É{{😀{x}{pronoun:à}{y}`).parts.map(located => located.position) == [1, 5, 8, 19]
}
