// A program that uses the package. It puts places, nouns and titles into French sentences.
import elision
import ./french

fn main() {
  rules = french.rules()
  for place in ["Paris", "Orléans", "Le Havre", "les Alpes", "Hongrie"] {
    Console.print(
      elision.resolve([:fixed("Je viens de <b>"), :inserted(place), :fixed("</b>.")], rules)
    )
  }

  for animal in ["chat", "ours", "hibou"] {
    Console.print(elision.resolve([:fixed("Une photo de le "), :inserted(animal)], rules))
  }

  for verb in ["signaler", "aider"] {
    Console.print(elision.resolve([:fixed("Merci de "), :pronoun("le "), :inserted(verb)], rules))
  }

  for title in ["Antigone", "Les Misérables"] {
    Console.print(
      elision.resolve([:fixed("La fin de <i>"), :protected(title), :fixed("</i>")], rules)
    )
  }
}
