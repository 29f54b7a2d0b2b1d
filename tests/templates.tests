// Reads and fills templates as a user would.
import elision { Fault, FillError, Template, TemplateError, Value }
import ./helpers { filled, trusted }

fn ordinary(values: [(Text, Text)]) -> List<(Text, Value)> {
  values.map(((name, text)) => (name, Value { text }))
}

fn as_html(template: Str, values: [(Text, Text)]) -> Text {
  filled(Template.html(template), ordinary(values))
}

fn as_text(template: Str, values: [(Text, Text)]) -> Text {
  filled(Template.plain_text(template), ordinary(values))
}

// Reads a template as each kind in turn.
fn either_kind(text: Str) -> Template {
  if each(true, false) { Template.html(text) } else { Template.plain_text(text) }
}

fn as_either(template: Str, values: [(Text, Text)]) -> Text {
  filled(either_kind(template), ordinary(values))
}

test "a template lists its names, each once, in order of first use" {
  expect either_kind(`De {b} à {a}, puis à {b}`).names() == ["b", "a"]
  expect either_kind(`Merci de {pronoun:le} {verbe}`).names() == ["verbe"]
  expect either_kind(`{a}{A}{{b}}`).names() == ["a", "A"]
  expect either_kind("").names() == []
}

const bad_braces: List<(Text, Fault, Int)> = [
  (`Été {nom`, :unclosed_brace, 5),
  (`a } {`, :stray_brace, 3),
  (`{}`, :bad_name, 1),
  (`{a b}`, :bad_name, 1),
  (`{prénom}`, :bad_name, 1),
  (`{titre:x}`, :unknown_mark, 1),
  (`{pronoun:}`, :no_words, 1),
  (`{protected:}`, :no_words, 1),
  (`{Pronoun:le}`, :unknown_mark, 1),
  (`{:le}`, :unknown_mark, 1),
  (`{pronoun:{x}}`, :unclosed_brace, 1),
  (`{protected:a{{b}`, :unclosed_brace, 1),
  (`{{x}`, :stray_brace, 4),
  (`{x}}`, :stray_brace, 4),
  (`{{{`, :unclosed_brace, 3),
  (`{a} {b c} {`, :bad_name, 5),
]

test "the first brace that's at fault is refused" {
  for (text, fault, position) in bad_braces {
    expect Template.html(text) fails TemplateError { fault, position }
    expect Template.plain_text(text) fails TemplateError { fault, position }
  }
}

test "a refusal says where the fault is, and what's wrong" {
  expect "{TemplateError { fault: :stray_brace, position: 3 }}"
    == `character 3: this } closes nothing, and a literal one is written }}`
}

test "a translator can mark the template's own words" {
  expect as_either(`Merci de {pronoun:le} {verbe}`, [("verbe", "signaler")])
    == "Merci de le signaler"
  expect as_either(`Merci de {pronoun:le} {verbe}`, [("verbe", "aider")]) == "Merci de l'aider"
  expect as_either(`{0} pages de {protected:Le Monde}`, [("0", "12")]) == "12 pages de Le Monde"
}

test "a value is ordinary, a pronoun or protected" {
  template = either_kind(`de {x} voir, de {x} aider`)
  expect filled(template, [("x", Value { text: "le" })]) == "du voir, de l'aider"
  expect filled(template, [("x", Value { text: "le", mark: :pronoun })]) == "de le voir, de l'aider"
  expect filled(template, [("x", Value { text: "le", mark: :protected })])
    == "de le voir, de le aider"
}

test "unused values are ignored, and the first one that's missing is named" {
  text = `De {b} à {a}, puis à {b}`
  expect as_either(text, [("a", "Les Andelys"), ("b", "Le Havre"), ("c", "Paris")])
    == "Du Havre aux Andelys, puis au Havre"
  expect as_either(text, []) fails FillError { name: "b", reason: :missing }
  expect as_either(text, [("b", "Le Havre"), ("A", "Paris")]) fails FillError {
    name: "a",
    reason: :missing,
  }

  expect "{FillError { name: "a", reason: :missing }}" == `{a} has no value`
}

test "literal braces make no meeting point" {
  expect as_either(`Merci de le {{dire}}`, []) == `Merci de le {dire}`
  expect as_either(`{{{x}}}`, [("x", "ami")]) == `{ami}`
  expect as_either("", []) == ""
}

test "nothing is markup in plain text" {
  expect as_text(`Lecture de {f} impossible`, [("f", "<stdin>")]) == "Lecture de <stdin> impossible"
  expect as_text(`Si x<y, écrire à {lieu} &amp; parler de {qui}`, [
    ("lieu", "Le Havre"),
    ("qui", "Anne <anne@example.org>"),
  ]) == "Si x<y, écrire au Havre &amp; parler d'Anne <anne@example.org>"
  expect as_text(`de {x}`, [("x", "&Eacute;mile")]) == "de &Eacute;mile"
  expect as_text(`de <b>{x}</b>`, [("x", "Anne")]) == "de <b>Anne</b>"
  expect as_text(`de {pronoun:<i>}{protected:&lt;} à {x}`, [("x", "le port")])
    == "de <i>&lt; au port"
}

test "plain text comes back as it was given where no rule applies" (before: Text, value: Text) {
  template = Template.plain_text(before.replace("\{", "\{\{").replace("}", "}}") + `{x}`)
  values = Map.of_pairs(ordinary([("x", value)]))
  expect elision.fill(template, values, elision.Rules.new()) == before + value
}

test "in plain text, a line ending or a tab parts words if it's in a value or follows one" {
  ending = each("\n", "\r\n")
  expect as_text("Langue : \{x}{ending}Adresse", [("x", "de")]) == "Langue : de{ending}Adresse"
  expect as_text("Langue : \{x}\nLe pays", [("x", "de")]) == "Langue : de\nLe pays"
  expect as_text("\{x}\t\{y}", [("x", "de"), ("y", "Allemagne")]) == "de\tAllemagne"
  expect as_text("Message de \{x}\nObjet", [("x", "")]) == "Message de \nObjet"
  expect as_text(`Note : {x}`, [("x", "le\nami")]) == "Note : le\nami"
}

test "in plain text, a <br> that was typed comes back, even beside a line ending or a tab" {
  expect as_text("de \{x}\n<br>à \{y}", [("x", "Anne<br>\tle"), ("y", "Le Havre")])
    == "d'Anne<br>\tle\n<br>au Havre"
}

test "in plain text, a value's line ending parts words even if the value has a vowel sound" {
  expect filled(Template.plain_text(`de {x}`), [("x", Value { text: "\nYpres", sound: :vowel })])
    == "de \nYpres"
}

test "any other line ending is a space, as it is in HTML" {
  expect as_text("près de le\n\{x}", [("x", "étang")]) == "près de l'étang"
  expect as_text("Avis de \{x}\nMerci", [("x", "Anne")]) == "Avis d'Anne\nMerci"
  expect as_text("\{pronoun:le}\n\{x}", [("x", "aider")]) == "l'aider"
  expect as_html("\{x}\nAdresse", [("x", "de")]) == "d'Adresse"
}

test "an HTML template is read once, and filled many times" {
  template = Template.html(`Photo de <b>{lieu}</b>`)
  expect filled(template, [("lieu", Value { text: "Orléans" })]) == "Photo d'<b>Orléans</b>"
  expect filled(template, [("lieu", Value { text: "Le Havre" })]) == "Photo du <b>Havre</b>"
  expect filled(template, [("lieu", Value { text: "Les Misérables", mark: :protected })])
    == "Photo de <b>Les Misérables</b>"
  expect filled(template, [("lieu", Value { text: `{lieu}` })]) == `Photo de <b>{lieu}</b>`
}

test "a plain value is escaped for where it stands" {
  expect as_html(`<a title="{x}">Avis de {x}</a> à {lieu}`, [
    ("x", `Anne & "l'</a>"`),
    ("lieu", "Le Havre"),
  ])
    == `<a title="Anne &amp; &quot;l&#39;&lt;/a&gt;&quot;">Avis d'Anne &amp; "l'&lt;/a&gt;"</a> au Havre`
  expect as_html(`de {x}`, [("x", "&Eacute;mile")]) == "de &amp;Eacute;mile"
  expect as_html(`<title>de {x}</title>`, [("x", "Anne</title>")])
    == "<title>d'Anne&lt;/title&gt;</title>"
  expect as_html(`<a b="<{x}>">`, [("x", "é\u{a0}=`\n")]) == "<a b=\"<é\u{a0}=`\n>\">"
}

test "a placeholder in an attribute makes no meeting point" {
  expect as_html(`Merci de <a href='/p?a=1&b={x}'>le signaler</a>`, [("x", "7")])
    == "Merci de <a href='/p?a=1&b=7'>le signaler</a>"
  expect as_html(`de <a href='{x}{x}'>le dire</a>`, [("x", "")]) == "de <a href=''>le dire</a>"
}

test "marked words are HTML, like the rest of their template" {
  expect as_html(`de {protected:<i>Les Échos</i>} à {protected:&Eacute;vian}`, [])
    == "de <i>Les Échos</i> à &Eacute;vian"
  expect as_html(`de {protected:AT&T} {protected:<3} à {x}`, [("x", "le")]) == "d'AT&T <3 au"
}

test "a placeholder may follow a < or an & that's no longer open" {
  before = each("a < ", "<=", "<3cm", "<0>", "</>", "R&D ", "&amp;", `&{{`)
  expect Template.html(before + `{x}`) succeeds
}

const out_of_place: List<(Text, Fault, Int)> = [
  (`<a href={u}>`, :in_tag, 9),
  (`<!-- {x} -->`, :in_comment, 6),
  (`<script>{x}</script>`, :in_code, 9),
  (`<b ONCLICK="{x}">`, :in_code_attribute, 13),
  (`<a title="{pronoun:le}">`, :in_tag, 11),
  (`<{x}>`, :completes_tag, 2),
  (`&{x};`, :completes_reference, 2),
  (`</{x}>`, :completes_tag, 3),
  (`<1{x}>`, :completes_tag, 3),
  (`<title></ti{x}>`, :completes_tag, 12),
  (`<a b="&#{x};">`, :completes_reference, 9),
  (`<a b={x}"c">`, :in_tag, 6),
  (`<a title="Photo>de {x}</a>`, :in_tag, 20),
  (`<iframe>{x}</iframe>`, :in_code, 9),
  (`<xmp>{x}</xmp>`, :in_verbatim_text, 6),
  (`é{{{x}<b {y}><!--{z}`, :in_tag, 10),
  (`<style>{protected:a}</style>`, :in_code, 8),
  (`<{pronoun:le}>`, :in_tag, 2),
  (`&{pronoun:le};`, :completes_reference, 2),
  (`{protected:<a b="}">`, :in_tag, 1),
  (`{protected:<!--}`, :in_comment, 1),
  (`{protected:<1}>`, :completes_tag, 1),
  (`{protected:R&am}p;`, :completes_reference, 1),
  (`{protected:R&}D{x}`, :completes_reference, 16),
]

test "what's out of place in HTML is refused, and accepted in plain text" {
  for (text, fault, position) in out_of_place {
    expect Template.html(text) fails TemplateError { fault, position }
    expect Template.plain_text(text) succeeds
  }
}

test "a placeholder is refused in the template's own javascript: address" {
  expect Template.html(`<a href="javascript:show('{x}')">`) fails TemplateError {
    fault: :in_code_attribute,
    position: 27,
  }

  expect Template.html(`<form action=" JavaScript&#58;go({x})">`) fails TemplateError {
    fault: :in_code_attribute,
    position: 34,
  }
}

test "any other address takes a value, and so does text that only mentions javascript:" {
  text = each(
    `<a title="JavaScript: {x}">`,
    `<a href="/aide/javascript:{x}">`,
    `<a href="{x}">`,
    `<a href="{x}javascript:{x}">`,
    `<img src="data:image/png;base64,{x}">`,
  )
  expect as_html(text, [("x", "javascript:a('')")])
    == text.replace(`{x}`, "javascript:a(&#39;&#39;)")
}

const hidden_by_broken_markup: List<(Text, Int)> = [
  (`<div><svg></div><script/>{x}</script>`, 26),
  (`<div><math></div><style/>{x}</style>`, 26),
  (`<div><svg></div><xmp>{x}</xmp>`, 22),
  (`<div><svg></div><textarea><a title="</textarea><img src=x {x}>">`, 59),
  (`<svg><desc><b></desc><script/>{x}</script>`, 31),
  (`<svg><desc><b></svg></b></desc><textarea><script>{x}`, 50),
  (`<svg><desc><b><![CDATA[><script>]]>{x}`, 36),
  (`<table><svg><desc><table></table></desc><script/>{x}`, 50),
  (`<noscript><a title="</noscript><img src=x {x}>">`, 43),
  (`<noscript><a title="</nos{x}><script>">`, 26),
  (`<noscript><svg></noscript><script/>{x}`, 36),
  (`<select><title><script>{x}`, 24),
  (`<template><col><title></template><script>{x}`, 42),
  (`<frameset><title><frame onload="{x}">`, 33),
]

test "a placeholder is refused where broken markup could make code or a tag of it" {
  (text, position) = each(hidden_by_broken_markup)
  expect Template.html(text) fails TemplateError { position, .. }
}

test "a refusal after broken markup names its fault" {
  (text, fault, position): (Text, Fault, Int) = each(
    (`<div><svg></div><script/>{x}</script>`, :in_code, 26),
    (`<div><svg></div><xmp>{x}</xmp>`, :in_verbatim_text, 22),
    (`<div><svg></div><script>a<b</script>{x}`, :after_broken_markup, 37),
    (`<noscript><a title="</nos{x}>">`, :completes_tag, 26),
  )

  expect Template.html(text) fails TemplateError { fault, position }
}

test "words are still fixed in and after SVG, even if something in it isn't closed" {
  text = each(
    `<div><svg><text>de {x}</text></svg></div>`,
    `<div><svg><path d="M0 0"></svg></div>de {x}`,
    `<div><svg><path d="M0 0"></svg></div><script>a<b</script>de {x}`,
    `<div><svg></div><script>go()</script><textarea>de {x}</textarea>`,
    `<svg><foreignObject><ul><li>a<li>de {x}</ul></foreignObject></svg>`,
  )
  expect as_html(text, [("x", "Anne")]) == text.replace(`de {x}`, "d'Anne")
}

test "the first fault is given, whether it's a brace or a place" {
  expect Template.html(`<a href={u}> {`) fails TemplateError { fault: :in_tag, position: 9 }
  expect Template.html(`} <a href={u}>`) fails TemplateError { fault: :stray_brace, position: 1 }
  expect Template.html(`<a b="{x} {">`) fails TemplateError { fault: :unclosed_brace, position: 11 }
}

test "trusted markup goes in unescaped, with any mark" {
  template = Template.html(`près de {x}`)
  place = trusted("<i>Le Havre</i><br>")
  expect filled(template, [("x", place)]) == "près du <i>Havre</i><br>"
  expect filled(template, [("x", Value { ..place, mark: :protected })])
    == "près de <i>Le Havre</i><br>"
  expect filled(template, [("x", Value { ..trusted("<i>le</i> aider"), mark: :pronoun })])
    == "près de <i>l'</i>aider"
}

test "trusted markup has to be whole" {
  broken = each("<i>Le Havre", "</b>", "<b><i>a</b></i>", "<!-- a", "a <")
  expect filled(Template.html(`près de {x}`), [("x", trusted(broken))]) fails FillError {
    name: "x",
    reason: :markup_not_whole,
  }
}

test "trusted markup can't end the element that it's put in" {
  values: List<(Text, Value)> = [("x", trusted("<b><!-- </textarea> --></b>"))]
  expect filled(Template.html(`<p>{x}</p>`), values) succeeds
  expect filled(
    Template.html(each(`<textarea>{x}</textarea>`, `<svg>{x}<script/></svg>`)),
    values,
  ) fails FillError { name: "x", reason: :markup_not_whole }
}

test "trusted markup that's a comment by itself can't open a CDATA section in SVG's HTML" {
  expect filled(Template.html(`<svg><desc>{x}</desc></svg>`), [
    ("x", trusted("<![CDATA[>")),
  ]) fails FillError { name: "x", reason: :markup_not_whole }
}

test "trusted markup may be HTML wherever MathML holds HTML" {
  text = each(`<math><mtext>{x}`, `<math><annotation-xml encoding="text/html">{x}`)
  expect filled(Template.html(text), [("x", trusted("<b>a</b>"))])
    == text.replace(`{x}`, "<b>a</b>")
}

test "after broken markup, trusted markup has to be read alike in and out of SVG" {
  template = Template.html(`<div><svg></div>de {x}`)
  expect filled(template, [("x", trusted("<b>Anne</b>"))]) == "<div><svg></div>d'<b>Anne</b>"
  expect filled(template, [("x", trusted("<script>a<b</script>"))]) fails FillError {
    name: "x",
    reason: :markup_not_whole,
  }
}

test "an attribute in a <noscript> is filled like any other" {
  template = Template.html(`<noscript><img alt="{x}"></noscript>`)
  expect filled(template, [("x", Value { text: `l'"a"` })])
    == `<noscript><img alt="l&#39;&quot;a&quot;"></noscript>`
  expect filled(template, [("x", trusted("a"))]) fails FillError {
    name: "x",
    reason: :markup_in_attribute,
  }
}

test "trusted markup only goes into an HTML template's visible text" {
  values: List<(Text, Value)> = [("x", trusted(each("", "Le Havre", "<i>Le Havre</i>")))]
  expect filled(
    Template.html(each(`<a title="{x}">`, `{x}<a title="{x}">`)),
    values,
  ) fails FillError { name: "x", reason: :markup_in_attribute }
  expect filled(Template.plain_text(`près de {x}`), values) fails FillError {
    name: "x",
    reason: :markup_in_plain_text,
  }

  expect filled(either_kind(`près de {y}`), values + ordinary([("y", "Agen")])) == "près d'Agen"
}

test "the first placeholder that can't be filled is named, whatever the reason" {
  template = Template.html(`{a} {b} <i title="{a}">`)
  expect filled(template, [("a", trusted("x"))]) fails FillError { name: "b", reason: :missing }
  expect filled(template, [("a", trusted("<b>"))]) fails FillError {
    name: "a",
    reason: :markup_not_whole,
  }
}
