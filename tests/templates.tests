// Reads and fills templates as a user would.
import elision { Fault, Template, TemplateError }

test "a template lists its names, each once, in order of first use" {
  expect Template.plain_text(`De {b} à {a}, puis à {b}`).names() == ["b", "a"]
  expect Template.plain_text(`Merci de {pronoun:le} {verbe}`).names() == ["verbe"]
  expect Template.plain_text(`{a}{A}{{b}}`).names() == ["a", "A"]
  expect Template.plain_text("").names() == []
}

const bad_braces: List<(Text, Fault, Int)> = [
  (`Été {nom`, :unclosed_brace, 5),
  (`a } {`, :stray_brace, 3),
  (`{}`, :bad_name, 1),
  (`{a b}`, :bad_name, 1),
  (`{prénom}`, :bad_name, 1),
  (`{titre:x}`, :unknown_mark, 1),
  (`{pronoun:}`, :no_words, 1),
  (`{protected:}`, :no_words, 1),
  (`{Pronoun:le}`, :unknown_mark, 1),
  (`{:le}`, :unknown_mark, 1),
  (`{pronoun:{x}}`, :unclosed_brace, 1),
  (`{protected:a{{b}`, :unclosed_brace, 1),
  (`{{x}`, :stray_brace, 4),
  (`{x}}`, :stray_brace, 4),
  (`{{{`, :unclosed_brace, 3),
  (`{a} {b c} {`, :bad_name, 5),
]

test "the first brace that's at fault is refused" {
  for (text, fault, position) in bad_braces {
    expect Template.plain_text(text) fails TemplateError { fault, position }
  }
}

test "a refusal says where the fault is, and what's wrong" {
  expect "{TemplateError { fault: :stray_brace, position: 3 }}"
    == `character 3: this } closes nothing, and a literal one is written }}`
}
