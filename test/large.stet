// Resolves texts far larger than any sentence, in shapes that would take hours in quadratic time.
import elision { Piece }
import ../demo/french

const count = 100_000

data WrongText { shape: Text }

fn check(shape: Str, pieces: [Piece], expected: Str) {
  rules = french.rules()
  start = Clock.monotonic()
  if elision.resolve(pieces, rules) != expected { fail WrongText { shape } }
  Console.print("{shape}: {expected.size} bytes in {Clock.monotonic() - start}")
}

fn repeated(pieces: [Piece]) -> List<Piece> {
  var all = List<Piece>()
  for _ in 0..count { all.extend(pieces) }
  all
}

fn main() {
  check(
    "many sentences",
    repeated([:fixed("De <b>"), :inserted("le Havre"), :fixed("</b> à le "), :inserted("étang. ")]),
    "Du <b>Havre</b> à l'étang. ".repeat(count),
  )
  check(
    "many links",
    repeated([:fixed("de <a href="), :inserted("/x"), :fixed(">le dire</a> ")]),
    "de <a href=/x>le dire</a> ".repeat(count),
  )
  check(
    "many values in one tag",
    [Piece.fixed("de {"</>".repeat(count)}<a href=")]
      + repeated([:inserted("/x")])
      + [Piece.fixed(">le dire")],
    "de {"</>".repeat(count)}<a href={"/x".repeat(count)}>le dire",
  )
  check(
    "a chain of merges",
    [Piece.fixed("de ")] + repeated([:inserted("des ")]) + [Piece.fixed("amis")],
    "d'amis",
  )
  check(
    "a chain of merges that each start another",
    [Piece.fixed("de "), :inserted("des De ")] + repeated([:inserted("les des De ")]),
    "de De ",
  )
  check("a long headline", repeated([:fixed("DE "), :inserted("ANNE ")]), "D'ANNE ".repeat(count))
  check("a long word", [Piece.fixed("de ")] + repeated([:inserted("é")]), "d'{"é".repeat(count)}")
  check(
    "many accents",
    [:fixed("de "), :inserted("e{"\u{301}\u{323}".repeat(count)}")],
    "d'e{"\u{301}\u{323}".repeat(count)}",
  )
  check(
    "a long gap",
    [:fixed("de{" <b>".repeat(count)}"), :inserted("Anne")],
    "d'{"<b>".repeat(count)}Anne",
  )
  check(
    "many symbols",
    [:fixed("de "), :inserted("a{"(.".repeat(count)}")],
    "d'a{"(.".repeat(count)}",
  )
  for broken in ["&a", "&#1", "<1", "<a b", "«", "<q>", "</q>"] {
    check("a run of {broken}", [:inserted(broken.repeat(count))], broken.repeat(count))
  }
}
