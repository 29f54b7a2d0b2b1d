// Reads and fills templates far larger than any sentence, in shapes that would take minutes in
// quadratic time.
import elision { Template, Value }
import ../demo/french

const count = 100_000

data WrongText { shape: Text }

// Gives every name the same value.
fn check(shape: Str, text: Str, value: Value, expected: Str, is_html: Bool = true) {
  rules = french.rules()
  start = Clock.monotonic()
  template = if is_html { Template.html(text) } else { Template.plain_text(text) }
  values = Map.of(template.names(), name => (name, value))
  if elision.fill(template, values, rules) != expected { fail WrongText { shape } }
  Console.print("{shape}: {expected.size} bytes in {Clock.monotonic() - start}")
}

// Repeats the text, with a new number for each #.
fn numbered(text: Str) -> Text {
  List.filled_by(count, at => text.replace("#", "{at}")).join("")
}

fn main() {
  havre = Value { text: "Le Havre" }
  check(
    "many names",
    numbered(`Près de <b>{n#}</b>. `),
    havre,
    "Près du <b>Havre</b>. ".repeat(count),
  )
  check(
    "many names in plain text",
    numbered(`<#> & de {n#}. `),
    havre,
    numbered("<#> & du Havre. "),
    is_html: false,
  )
  check(
    "many lines of plain text",
    numbered("\{n#} \nAnne "),
    Value { text: "de\tà le" },
    "de\tau \nAnne ".repeat(count),
    is_html: false,
  )
  check(
    "many sounds",
    numbered(`Avis de <b>{n#}</b>. `),
    Value { text: "Ypres", sound: :vowel },
    "Avis d'<b>Ypres</b>. ".repeat(count),
  )
  check(
    "many sounds in one word",
    "de {numbered(`{n#}`)}",
    Value { text: "y", sound: :vowel },
    "d'{"y".repeat(count)}",
  )
  check(
    "many sounds with no word",
    "de {numbered(`{n#}`)}Anne",
    Value { text: " ", sound: :consonant },
    "d'Anne",
  )
  check(
    "a chain of merges with sounds",
    "de {numbered(`{n#} `)}amis",
    Value { text: "des", sound: :consonant },
    "d'amis",
  )
  check("many attributes", "<a{numbered(` a#="{n#}"`)}>", havre, "<a{numbered(` a#="Le Havre"`)}>")
  check(
    "many values in one attribute",
    "<a b='{numbered(`{n#}`)}'>",
    Value { text: "'" },
    "<a b='{"&#39;".repeat(count)}'>",
  )
  check("many marks in one word", `{protected:a}b`.repeat(count), havre, "ab".repeat(count))
  check("many literal braces", `é{{}}`.repeat(count), havre, `é{}`.repeat(count))
  check(
    "a long value",
    `de {x}`,
    Value { text: "é<&".repeat(count) },
    "d'{"é&lt;&amp;".repeat(count)}",
  )
  check(
    "many trusted values in deep SVG",
    numbered(`<svg>{n#}`),
    Value { text: "<g>a</g>", is_trusted_markup: true },
    "<svg><g>a</g>".repeat(count),
  )

  for shape in [
    "<svg><g#><desc><b>",
    `<noscript><img alt='{x}'></noscript>`,
    "<svg></p><title>#</title>",
  ] {
    text = numbered(shape) + `{x}`
    check("a run of {shape}", text, havre, text.replace(`{x}`, havre.text))
  }

  address = "<a href='{" \t&#1;".repeat(count)}"
  check("a long address", address + `{x}'>`, havre, "{address}Le Havre'>")

  nested = "{"<b><0>".repeat(count)}Anne{"</></b>".repeat(count)}"
  check(
    "deep trusted markup",
    `de {x}`,
    Value { text: nested, is_trusted_markup: true },
    "d'{nested}",
  )
}
