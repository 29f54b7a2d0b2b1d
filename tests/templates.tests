// Reads and fills templates as a user would.
import elision { Fault, FillError, Template, TemplateError, Value }
import ../demo/french

fn filled(template: Template, values: [(Text, Value)]) -> Text {
  elision.fill(template, Map.of_pairs(values), french.rules())
}

fn ordinary(values: [(Text, Text)]) -> List<(Text, Value)> {
  values.map(((name, text)) => (name, Value { text }))
}

fn as_text(template: Str, values: [(Text, Text)]) -> Text {
  filled(Template.plain_text(template), ordinary(values))
}

test "a template lists its names, each once, in order of first use" {
  expect Template.plain_text(`De {b} à {a}, puis à {b}`).names() == ["b", "a"]
  expect Template.plain_text(`Merci de {pronoun:le} {verbe}`).names() == ["verbe"]
  expect Template.plain_text(`{a}{A}{{b}}`).names() == ["a", "A"]
  expect Template.plain_text("").names() == []
}

const bad_braces: List<(Text, Fault, Int)> = [
  (`Été {nom`, :unclosed_brace, 5),
  (`a } {`, :stray_brace, 3),
  (`{}`, :bad_name, 1),
  (`{a b}`, :bad_name, 1),
  (`{prénom}`, :bad_name, 1),
  (`{titre:x}`, :unknown_mark, 1),
  (`{pronoun:}`, :no_words, 1),
  (`{protected:}`, :no_words, 1),
  (`{Pronoun:le}`, :unknown_mark, 1),
  (`{:le}`, :unknown_mark, 1),
  (`{pronoun:{x}}`, :unclosed_brace, 1),
  (`{protected:a{{b}`, :unclosed_brace, 1),
  (`{{x}`, :stray_brace, 4),
  (`{x}}`, :stray_brace, 4),
  (`{{{`, :unclosed_brace, 3),
  (`{a} {b c} {`, :bad_name, 5),
]

test "the first brace that's at fault is refused" {
  for (text, fault, position) in bad_braces {
    expect Template.plain_text(text) fails TemplateError { fault, position }
  }
}

test "a refusal says where the fault is, and what's wrong" {
  expect "{TemplateError { fault: :stray_brace, position: 3 }}"
    == `character 3: this } closes nothing, and a literal one is written }}`
}

test "a translator can mark the template's own words" {
  expect as_text(`Merci de {pronoun:le} {verbe}`, [("verbe", "signaler")]) == "Merci de le signaler"
  expect as_text(`Merci de {pronoun:le} {verbe}`, [("verbe", "aider")]) == "Merci de l'aider"
  expect as_text(`{0} pages de {protected:Le Monde}`, [("0", "12")]) == "12 pages de Le Monde"
}

test "a value is ordinary, a pronoun or protected" {
  template = Template.plain_text(`de {x} voir, de {x} aider`)
  expect filled(template, [("x", Value { text: "le" })]) == "du voir, de l'aider"
  expect filled(template, [("x", Value { text: "le", mark: :pronoun })]) == "de le voir, de l'aider"
  expect filled(template, [("x", Value { text: "le", mark: :protected })])
    == "de le voir, de le aider"
}

test "unused values are ignored, and the first one that's missing is named" {
  text = `De {b} à {a}, puis à {b}`
  expect as_text(text, [("a", "Les Andelys"), ("b", "Le Havre"), ("c", "Paris")])
    == "Du Havre aux Andelys, puis au Havre"
  expect as_text(text, []) fails FillError { name: "b", reason: :missing }
  expect as_text(text, [("b", "Le Havre"), ("A", "Paris")]) fails FillError {
    name: "a",
    reason: :missing,
  }

  expect "{FillError { name: "a", reason: :missing }}" == `{a} has no value`
}

test "literal braces make no meeting point" {
  expect as_text(`Merci de le {{dire}}`, []) == `Merci de le {dire}`
  expect as_text(`{{{x}}}`, [("x", "ami")]) == `{ami}`
  expect as_text("", []) == ""
}

test "nothing is markup in plain text" {
  expect as_text(`Lecture de {f} impossible`, [("f", "<stdin>")]) == "Lecture de <stdin> impossible"
  expect as_text(`Si x<y, écrire à {lieu} &amp; parler de {qui}`, [
    ("lieu", "Le Havre"),
    ("qui", "Anne <anne@example.org>"),
  ]) == "Si x<y, écrire au Havre &amp; parler d'Anne <anne@example.org>"
  expect as_text(`de {x}`, [("x", "&Eacute;mile")]) == "de &Eacute;mile"
  expect as_text(`de <b>{x}</b>`, [("x", "Anne")]) == "de <b>Anne</b>"
  expect as_text(`de {pronoun:<i>}{protected:&lt;} à {x}`, [("x", "le port")])
    == "de <i>&lt; au port"
}

test "plain text comes back as it was given where no rule applies" (before: Text, value: Text) {
  template = Template.plain_text(before.replace("\{", "\{\{").replace("}", "}}") + `{x}`)
  values = Map.of_pairs(ordinary([("x", value)]))
  expect elision.fill(template, values, elision.Rules.new()) == before + value
}
