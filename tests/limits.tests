// What the package leaves undone or can get wrong, and the ways around that. README.md lists these
// under Limits.
import elision { Merge, Rules, Template, Value }
import ./helpers { filled, trusted, with_x }
import ./other_rules { catalan, italian }

fn with_protected_x(template: Str, text: Str) -> Text {
  filled(Template.html(template), [("x", Value { text, mark: :protected })])
}

test "a short form isn't reopened" {
  expect with_x(`du {x}`, "ami") == "du ami"
  expect with_x(`d'{x}`, "Paris") == "d'Paris"
}

test "a symbol in the template keeps the full form, and one in the value doesn't" {
  expect with_x(`à le #{x}`, "12") == "à le #12"
  expect with_x(`de le ({x})`, "chat") == "de le (chat)"
  expect with_x(`à le {x}`, "#12") == "au #12"
  expect with_x(`de le {x}`, "(chat)") == "du (chat)"
}

test "a break only stops the elision" { expect with_x(`de le<br>{x}`, "ami") == "du<br>ami" }

test "plain text can lose a line ending before a value, but not one in the value" {
  expect filled(Template.plain_text("de\n\{x}"), [("x", Value { text: "Anne" })]) == "d'Anne"
  expect filled(Template.plain_text(`de{x}`), [("x", Value { text: "\nAnne" })]) == "de\nAnne"
}

test "an attribute isn't reworded, unless its text is filled first" {
  expect with_x(`<img alt="Photo de le {x}">`, "chat") == `<img alt="Photo de le chat">`

  alt = filled(Template.plain_text(`Photo de le {x}`), [("x", Value { text: "chat" })])
  expect with_x(`<img alt="{x}">`, alt) == `<img alt="Photo du chat">`
}

test "a form's field is reworded, unless its value is protected" {
  template = `<textarea>{x}</textarea>`
  expect with_x(template, "De Angelis") == "<textarea>D'Angelis</textarea>"
  expect with_protected_x(template, "De Angelis") == "<textarea>De Angelis</textarea>"
}

test "hidden text counts as visible" {
  expect with_x(`de <span hidden>{x}</span>Paris`, "Anne") == "d'<span hidden>Anne</span>Paris"
}

test "a merge can empty a link, unless the link has both words" {
  expect with_x(`de <a href="/x">{x}</a>`, "lequel") == `duquel<a href="/x"></a>`
  expect with_x(`<a href="/x">de {x}</a>`, "lequel") == `<a href="/x">duquel</a>`
}

test "a self-closing tag counts as whole, even if a browser leaves it open" {
  expect filled(Template.html(`a {x} b`), [("x", trusted("<b/>"))]) == "a <b/> b"
}

test "a result that's used as a value has lost its sounds, so it needs protecting" {
  inner = with_x(`de {x}`, "Harry", sound: :consonant)
  expect inner == "de Harry"
  expect with_x(`Avis {x}`, inner) == "Avis d'Harry"
  expect with_protected_x(`Avis {x}`, inner) == "Avis de Harry"
}

fn byline(surname: Value) -> Text {
  filled(Template.html(`{p} {n} a écrit`), [("p", Value { text: "Jack" }), ("n", surname)])
}

test "a name that's a small word needs protecting" {
  expect byline(Value { text: "Ma" }) == "Jack Mon a écrit"
  expect byline(Value { text: "Ma", mark: :protected }) == "Jack Ma a écrit"
}

test "an exception needs its accents" {
  expect with_x(`de le {x}`, "HÉROS") == "du HÉROS"
  expect with_x(`de le {x}`, "HEROS") == "de l'HEROS"
}

test "a blocking word blocks every rule, where a sound only goes with one value" {
  rules = catalan(["universitat"])
  expect with_x(`la {x}`, "universitat", rules) == "la universitat"
  expect with_x(`de {x}`, "universitat", rules) == "de universitat"
  expect with_x(`la {x}`, "universitat", catalan(), :consonant) == "la universitat"
  expect with_x(`de {x}`, "universitat", catalan()) == "d'universitat"
}

test "two lone capitals in a row don't show a headline" {
  portuguese = Rules.new(merges: [Merge { first: "a", second: "o", becomes: "ao" }])
  expect with_x(`VOU A {x}`, "O PORTO", portuguese) == "VOU Ao PORTO"
  expect with_x(`VITA E {x} ENI`, "A", italian()) == "VITA Ed AD ENI"
}

test "an aspirated h that the demo's rules don't list needs a consonant sound" {
  expect with_x(`le {x}`, "homard") == "l'homard"
  expect with_x(`le {x}`, "homard", sound: :consonant) == "le homard"
}
