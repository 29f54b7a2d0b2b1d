// Says how values sound, as a user would. In a text, [ and ] go around an inserted piece.
import elision { Mark, Piece, Sound, SoundedPiece, Template, Value }
import ../demo/french
import ./helpers { checked_pass, filled, joined, pieces_of, said, with_x }

test "a sound decides in place of the spelling" {
  expect said("Avis de [Harry]", none) == "Avis d'Harry"
  expect said("Avis de [Harry]", :consonant) == "Avis de Harry"
  expect said("Avis de [Ypres]", none) == "Avis de Ypres"
  expect said("Avis de [Ypres]", :vowel) == "Avis d'Ypres"
}

test "a sound goes with any kind of piece" {
  de = SoundedPiece { piece: :fixed("de ") }
  piece: Piece = each(:pronoun("<b>y</b>"), :protected("<b>y</b>"), :fixed("<b>y</b>"))
  expect joined(checked_pass([de, SoundedPiece { piece, sound: :consonant }])) == "de <b>y</b>"
  expect joined(checked_pass([de, SoundedPiece { piece, sound: :vowel }])) == "d'<b>y</b>"
}

test "a sound is found past spaces, markup and opening quotation marks" {
  start = each("<b>", "\u{2068}", "« ", "<q>", "\"", `<a title="x">`)
  expect said("de [ {start}Ypres]", :vowel) == "d'{start}Ypres"
  expect said("de [ {start}Harry]", :consonant) == "de  {start}Harry"
}

test "a sound holds however the word is written" {
  expect said("de [&Eacute;mile]", :consonant) == "de &Eacute;mile"
  expect said("de [H]arry", :consonant) == "de Harry"
  expect said("de&nb[sp;Harry]", :consonant) == "de&nbsp;Harry"
  expect said(`de <a title="[x">Harry]</a>`, :consonant) == `de <a title="x">Harry</a>`
  expect said("de [@yvon]", :vowel) == "d'@yvon"
}

test "whatever parts two words still parts them" {
  value = each("(Ypres)", "- Ypres", "… Ypres", "'Ypres'", "<br>Ypres", "\n\nYpres", "» Ypres")
  expect said("de [{value}]", :vowel) == "de {value}"
}

test "a value with no word has no sound" {
  value = each("", " ", "<b></b>", "<!-- x -->")
  expect said("de [{value}]Anne", :consonant) == said("de [{value}]Anne", none)
  expect said("de [{value}]Paris", :vowel) == said("de [{value}]Paris", none)
  expect said("de [-]5 à le [?] et de [&amp;]", :vowel) == "de -5 au ? et de &amp;"
}

test "a value that starts by continuing a word has no sound" {
  expect said("[de] A[nne]", :consonant) == "d'Anne"
  expect said("[de] &Eac[ute;mile]", :consonant) == "d'&Eacute;mile"
  expect said("[de] P[aris]", :vowel) == "de Paris"
  expect said("d[e Harry]", :consonant) == "d'Harry"
  expect said("d[e Ypres]", :vowel) == "de Ypres"
}

test "a listed word blocks elision even if it has a vowel sound" {
  expect said("de [Hollande] à le [hibou]", :vowel) == "de Hollande au hibou"
}

test "a merged word has the sound of its first word" {
  expect said("jusque [à] le port", none) == "jusqu'au port"
  expect said("jusque [à] le port", :consonant) == "jusque au port"
  expect said("beaucoup de [des amis]", :consonant) == "beaucoup d'amis"
}

fn sounds_after(text: Str, sound: Sound) -> List<Sound?> {
  elision.resolve_sounded_pieces(pieces_of(text, sound), french.rules()).map(each => each.sound)
}

test "a resolved piece keeps its sound, unless its first word has gone" {
  text = each("de [Harry]", "de [le étang]", "[à le] port", "de [] Anne", "ex-[hippie]")
  expect sounds_after(text, :consonant) == [none, :consonant, none]
  expect sounds_after("de [Le Havre]", :consonant) == [none, none, none]
}

test "a second pass doesn't give a sound to the value's next word" {
  expect said("de d[es Ypres]", :vowel) == "de Ypres"
}

fn notice(text: Str, sound: Sound?) -> Text {
  template = each(Template.html(`Avis de {x}`), Template.plain_text(`Avis de {x}`))
  filled(template, [("x", Value { text, sound })])
}

test "a value has its sound in either kind of template" {
  (text, sound, expected): (Text, Sound?, Text) = each(
    ("Harry", none, "Avis d'Harry"),
    ("Harry", :consonant, "Avis de Harry"),
    ("Ypres", none, "Avis de Ypres"),
    ("Ypres", :vowel, "Avis d'Ypres"),
  )

  expect notice(text, sound) == expected
}

test "a sound goes with any value, and reaches across markup" {
  expect with_x(`plus de <b>{x}</b>`, "1 an", sound: :vowel) == "plus d'<b>1 an</b>"

  mark = each(Mark.all)
  title = Value { text: "One Piece", mark, sound: :consonant }
  expect filled(Template.html(`Fin de « {x} »`), [("x", title)]) == "Fin de « One Piece »"

  place = Value { text: "<i>Ypres</i>", mark, is_trusted_markup: true, sound: :vowel }
  expect filled(Template.html(`près de {x}`), [("x", place)]) == "près d'<i>Ypres</i>"
}

test "a value has its sound wherever it's used" {
  template = `Ce {x}, le prix de le {x}`
  expect with_x(template, "hall", sound: :consonant) == "Ce hall, le prix du hall"
  expect with_x(template, "ytterbium", sound: :vowel) == "Cet ytterbium, le prix de l'ytterbium"
}

test "a sound says nothing of the same word elsewhere" {
  (a, b) = (Value { text: "Hugo", sound: :consonant }, Value { text: "Hugo" })
  expect filled(Template.html(`Photo de {a} et de {b}`), [("a", a), ("b", b)])
    == "Photo de Hugo et d'Hugo"
}

test "a sound says nothing of the value's later words" {
  expect with_x(`près de {x}`, "Le Havre", sound: :consonant) == "près du Havre"
  expect with_x(`près de {x}`, "le étang", sound: :consonant) == "près de l'étang"
}

test "a sound doesn't widen a rule for certain words, or join words that are parted" {
  expect with_x(`que {x}`, "Yvon", sound: :vowel) == "qu'Yvon"
  expect with_x(`si {x}`, "Yvon", sound: :vowel) == "si Yvon"
  expect with_x(`de<br>{x}`, "Yvon", sound: :vowel) == "de<br>Yvon"
  expect with_x(`si {x}`, "Il Divo", sound: :consonant) == "si Il Divo"
}

test "a sound does nothing if its value is empty, continues a word or is inside a tag" {
  expect with_x(`de {x}Anne`, "", sound: :consonant) == "d'Anne"

  hippie = Value { text: "hippie", sound: :consonant }
  expect filled(Template.html(`{a} ex-{x}`), [("a", Value { text: "le" }), ("x", hippie)])
    == "l'ex-hippie"

  values: List<(Text, Value)> = [
    ("n", Value { text: "Plan" }),
    ("lieu", Value { text: "Paris" }),
    ("x", Value { text: "1", sound: :vowel }),
  ]
  expect filled(Template.html(`{n} de <a title="{x}">{lieu}</a>`), values)
    == `Plan de <a title="1">Paris</a>`
}

test "a template's marked words don't take the sound of a value beside them" {
  expect with_x(`de {x}{protected:Antigone}`, "", sound: :consonant) == "d'Antigone"
  expect with_x(`de {pronoun:le} {x}`, "héler", sound: :consonant) == "de le héler"
}
