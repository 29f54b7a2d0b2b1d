// A program that uses the package. It puts places, nouns and titles into French sentences.
import elision { Template, Value }
import ./french

// Prints a template once for each value of its {x}.
fn show(text: Str, values: [Text], rules: elision.Rules, mark: elision.Mark = :ordinary) {
  template = Template.html(text)
  for value in values {
    Console.print(elision.fill(template, Map.of_pairs([("x", Value { text: value, mark })]), rules))
  }
}

fn main() {
  rules = french.rules()
  show(`Je viens de <b>{x}</b>.`, ["Paris", "Orléans", "Le Havre", "les Alpes", "Hongrie"], rules)
  show(`Une photo de le {x}`, ["chat", "ours", "hibou"], rules)
  show(`Merci de {pronoun:le} {x}`, ["signaler", "aider"], rules)
  show(`La fin de <i>{x}</i>`, ["Antigone", "Les Misérables"], rules, :protected)

  // Spelling doesn't always show how a name starts, so a value can say.
  notice = Template.html(`Avis de {x}`)
  for name in [Value { text: "Harry", sound: :consonant }, Value { text: "Ypres", sound: :vowel }] {
    Console.print(elision.fill(notice, Map.of_pairs([("x", name)]), rules))
  }
}
