import elision { Piece }
import ../demo/french

// In these templates, [ and ] go around an inserted value.
fn pieces_of(template: Str) -> List<Piece> {
  parts = template.split_in(ascii_set("[]"))
  List.filled_by(parts.size, at => if at % 2 == 0 {
    Piece.fixed(parts[at])
  } else {
    Piece.inserted(parts[at])
  })
}

// Resolves the pieces, and expects that neither kind of second pass changes the result.
fn resolved(pieces: [Piece]) -> Text {
  rules = french.rules()
  once = elision.resolve_pieces(pieces, rules)
  expect elision.resolve_pieces(once, rules) == once

  text = elision.resolve(pieces, rules)
  expect elision.resolve([:fixed(text)], rules) == text
  text
}

pub fn filled(template: Str) -> Text { resolved(pieces_of(template)) }

test "a small word elides before a vowel" {
  expect filled("Je viens de [Orléans].") == "Je viens d'Orléans."
  expect filled("Je viens de [Paris].") == "Je viens de Paris."
  expect filled("[la] [école] que [il] aime") == "l'école qu'il aime"
  expect filled("[le ami] de [Yves]") == "l'ami d'Yves"
  expect filled("si [il] vient, si [elle] vient") == "s'il vient, si elle vient"
  expect filled("ce [ami] et ma [amie]") == "cet ami et mon amie"
  expect filled("de [] [amis]") == "d'amis"
  expect resolved([]) == ""
}

test "a rule for certain words doesn't apply before a compound that starts with one" {
  expect filled("ce [en-tête], et ce [en] est un") == "cet en-tête, et c'en est un"
}

test "a listed word blocks elision" {
  expect filled("le [hibou] et le [homme]") == "le hibou et l'homme"
  expect filled("le [héros] et la [héroïne]") == "le héros et l'héroïne"
  expect filled("de [Haute-Savoie]") == "de Haute-Savoie"
  expect filled("de [<b>H</b>ollande]") == "de <b>H</b>ollande"
}

test "a superscript doesn't make another word of the one that it's on" {
  expect filled("de [Le Havre]<sup>1</sup>") == "du Havre<sup>1</sup>"
  expect filled("de [Hollande]<sup>MD</sup>") == "de Hollande<sup>MD</sup>"
  expect filled("M<sup>e</sup> [Antoine]") == "M<sup>e</sup> Antoine"
}

test "a small word changes right after three dots" { expect filled("...de [Anne]") == "...d'Anne" }

test "an elided word keeps its capitals" {
  expect filled("De [Orléans] à Paris") == "D'Orléans à Paris"
  expect filled("Oui. De [Orléans]") == "Oui. D'Orléans"
  expect filled("QUE [IL] VIENNE") == "QU'IL VIENNE"
}

test "elision reaches across formatting" {
  expect filled("de <b>[Orléans]</b>") == "d'<b>Orléans</b>"
  expect filled("<i>de </i> [<b> Orléans</b>]") == "<i>d'</i><b>Orléans</b>"
  expect filled("<b>L</b>e [ami]") == "<b>L'</b>ami"
  expect filled("de&nbsp;[&Eacute;vreux]") == "d'&Eacute;vreux"
  expect filled("de&nb[sp;Anne]") == "d'Anne"
  expect filled("de <0>\u{2068}[Anne]\u{2069}</0>") == "d'<0>\u{2068}Anne\u{2069}</0>"
  expect filled("<title>de <0>[le]</0> ami</title>") == "<title>de <0>l'</0>ami</title>"
  expect filled("de «\u{a0}[Antigone]\u{a0}»") == "d'«\u{a0}Antigone\u{a0}»"
}

test "elision reaches past every opening quotation mark, and merging past none" {
  mark = each("«", "‹", "“", "„", "\"", "&laquo;", "&lsaquo;", "&ldquo;", "&bdquo;", "&quot;")
  expect filled("de {mark}[Antigone]") == "d'{mark}Antigone"
  expect filled("de le {mark}[ami]") == "de l'{mark}ami"
  expect filled("de {mark}[Le Monde]") == "de {mark}Le Monde"
}

test "elision reaches past a single quotation mark" {
  expect filled("de [le ‘ami’]") == "de l'‘ami’"
}

test "nothing elides past a closing quotation mark" {
  mark = each("»", "›", "”", "\"")
  expect filled("de{mark} [Anne]") == "de{mark} Anne"
}

test "a paragraph break isn't removed by an elision" {
  gap = each("\r\r", "\u{2029}")
  expect filled("de{gap}[Anne]") == "de{gap}Anne"
}

test "words that don't meet are left alone" {
  template = each(
    "de, [Anne]",
    "de ([Anne])",
    "de<br>[Anne]",
    "<td>de</td><td>[Anne]</td>",
    "de\n\n[Anne]",
    "de [<img src=a.png>] à",
    `<a title="de [Anne]">ici</a>`,
    "<script>de [Anne]</script>",
    "prends-le [avec] toi",
    "example.de [est] ouvert",
    "<b>gran</b>de [amie]",
    "[Anne] voit le ami ici",
  )

  expect filled(template) == template.replace("[", "").replace("]", "")
}

test "an attribute in a frame's fallback isn't changed" {
  expect filled(`<iframe><a title="de [Anne]">ici</a></iframe>`)
    == `<iframe><a title="de Anne">ici</a></iframe>`
}

test "part of a word or an address isn't taken for a small word" {
  template = each(
    "[La novel·la] és bona",
    "[citoyen·ne] à Paris",
    "[https://example.org/?q=tour+de] est ouvert",
    "de [le+ami@example.org]",
  )

  expect filled(template) == template.replace("[", "").replace("]", "")
}

test "the end of a name isn't taken for a small word" {
  expect filled("[Minh Le] a écrit à [Jack Ma] hier") == "Minh Le a écrit à Jack Ma hier"
  expect filled("[près de] [Orléans]") == "près d'Orléans"
  expect filled("[PRÈS DE] [ORLÉANS]") == "PRÈS DE ORLÉANS"
  expect filled("[Le] [ami]") == "L'ami"
}

test "a word that a merge leaves at the start of its value changes now, and not on a second pass" {
  expect filled("près de [les De Angelis]") == "près des D'Angelis"
  expect resolved([:fixed("près de "), :inserted("les "), :protected("De Angelis")])
    == "près des De Angelis"
}

test "a name that starts with a small word only stays whole if it's protected" {
  expect filled("de [De Angelis]") == "de D'Angelis"
  expect resolved([:fixed("de "), :protected("De Angelis")]) == "de De Angelis"
}

test "a protected title doesn't elide, but the word before it does" {
  expect resolved([:fixed("de "), :protected("Antigone")]) == "d'Antigone"
  expect resolved([:protected("Le"), :fixed(" a écrit")]) == "Le a écrit"
}

test "a preposition merges with an article" {
  expect filled("de [Le Havre] à [les Andelys]") == "du Havre aux Andelys"
  expect filled("de le [chat] à [le] [chien]") == "du chat au chien"
  expect filled("[près de] les [arbres]") == "près des arbres"
  expect filled("de [la Rochelle]") == "de la Rochelle"
  expect filled("Tu penses à [lequel]?") == "Tu penses auquel?"
  expect filled("de le[s] [amis]") == "des amis"
}

test "elision is settled before merging" {
  template = each("de le [ami]", "de [le ami]", "de [le] [ami]", "[de] le ami", "[de le] ami")
  expect filled(template) == "de l'ami"
  expect filled(template.replace("ami", "hibou")) == "du hibou"
  expect filled(template.replace("ami", "« ami »")) == "de l'« ami »"
}

test "a merged word meets its new neighbors" {
  expect filled("[jusque] à [Le Havre]") == "jusqu'au Havre"
  expect filled("jusqu'à [Le Havre]") == "jusqu'au Havre"
  expect filled("beaucoup de [des amis]") == "beaucoup d'amis"
  expect filled("beaucoup de [des chats]") == "beaucoup de chats"
  expect filled("beaucoup de [des]<br>[amis]") == "beaucoup de<br>amis"
}

test "a merged word takes the capitals of the first" {
  expect filled("À [Le Havre]") == "Au Havre"
  expect filled("À [LE HAVRE]") == "AU HAVRE"
  expect filled("à [LE HAVRE]") == "au HAVRE"
}

test "merging reaches across formatting, and leaves one space outside it" {
  expect filled(`à <a href="/le">[Le Havre]</a>`) == `au <a href="/le">Havre</a>`
  expect filled("<b>de [le]</b> chat") == "<b>du</b> chat"
  expect filled("de <b>[le]</b> chat") == "du<b></b> chat"
  expect filled("de [<b>le</b> chat]") == "du<b></b> chat"
  expect filled("de <b>[le <br> chat]</b>") == "du <b><br> chat</b>"
  expect filled("à le&nbsp;[3 mai]") == "au&nbsp;3 mai"
  expect filled("à le \n[chat]") == "au \nchat"
}

test "words that don't meet aren't merged" {
  template = each(
    "Demandez à [Anne] de le dire",
    "de « [Le Monde] »",
    "de<br>[Le Havre]",
    "de [Le-Mans]",
    "[Rahul De] le sait",
    "[Marie de Le] vient",
  )

  expect filled(template) == template.replace("[", "").replace("]", "")
}

test "a pronoun elides, but never merges" {
  expect resolved([:fixed("de "), :pronoun("le"), :inserted(" voir")]) == "de le voir"
  expect resolved([:fixed("à "), :pronoun("<b>les</b> aider")]) == "à <b>les</b> aider"
  expect resolved([:fixed("de "), :pronoun("le"), :inserted(" aider")]) == "de l'aider"
}

test "a protected title never merges" {
  expect resolved([:fixed("de "), :protected("<i>Les Misérables</i>")])
    == "de <i>Les Misérables</i>"
  expect resolved([:protected("Lettre à"), :fixed(" le dit")]) == "Lettre à le dit"
}

test "each piece keeps its mark, and a merged word is in its first word's piece" {
  pieces: List<Piece> = [
    :fixed("de "),
    :inserted("Le Mans"),
    :fixed(" à "),
    :inserted("lequel"),
    :protected(" X"),
    :pronoun(" le"),
  ]
  expect elision.resolve_pieces(pieces, french.rules()) == [
    :fixed("du "),
    :inserted("Mans"),
    :fixed(" auquel"),
    :inserted(""),
    :protected(" X"),
    :pronoun(" le"),
  ]
}

test "a word doesn't change if a marked piece holds part of one of its character references" {
  pieces: List<Piece> = each(
    [:fixed("&agra"), :protected("ve;"), :fixed(" le chat")],
    [:fixed("&agra"), :pronoun("ve;"), :fixed(" le chat")],
    [:fixed("&ag"), :protected("ra"), :fixed("ve; "), :inserted("le chat")],
    [:pronoun("l&#10"), :fixed("1; ami")],
  )

  expect elision.resolve_pieces(pieces, french.rules()) == pieces
}

test "a value inside a tag or a comment leaves the template's words alone" {
  template = each(
    `Merci de <a href="[/aide]">le signaler</a>`,
    `Merci de <a href="[]">le signaler</a>`,
    `Pensez à <a href="/p/[7]/[edit]">les relire</a>`,
    `Merci de le <a href="[/x]">dire</a>`,
    `de <a href="[/x]">A à Z</a>`,
    `de <a href="[/p]">le port</a>`,
    "Merci de <!-- [x] --> le dire",
  )

  expect filled(template) == template.replace("[", "").replace("]", "")
}

test "a marked value inside a tag leaves them alone too, and every piece comes back" {
  value: Piece = each(:pronoun("/aide"), :protected("/aide"))
  pieces: List<Piece> = [:fixed(`Merci de <a href="`), value, :fixed(`">le signaler</a>`)]
  expect elision.resolve_pieces(pieces, french.rules()) == pieces
}

test "words still meet at a visible value, beside a value inside a tag" {
  expect filled(`près de <a href="[/v/76]">[Le Havre]</a>`) == `près du <a href="/v/76">Havre</a>`
  expect filled(`[à] <a href="[/p]">le port</a>`) == `au <a href="/p">port</a>`
  expect filled(`de le <a href="[/u]">[]ami</a>`) == `de l'<a href="/u">ami</a>`
}

test "words don't run across the marks that <q> shows" {
  template = each(
    "un article de <q>[Le Monde]</q>",
    `de [<Q lang="fr">Le Monde</Q>]`,
    "Le mot <q>[de]</q> est court",
    "Le mot <q>[à]</q> les relie",
    `de <a href="[/t]"><q>[Les Échos]</q></a>`,
  )

  expect filled(template) == template.replace("[", "").replace("]", "")
}

test "elision reaches past <q>, and words merge before it, inside it and across other tags" {
  expect filled("de <q>[Antigone]</q>") == "d'<q>Antigone</q>"
  expect filled(`de le <a href="[/t]"><q>[ami]</q></a>`) == `de l'<a href="/t"><q>ami</q></a>`
  expect filled("de le <q>[port]</q>") == "du <q>port</q>"
  expect filled("<q>à [Le Havre]</q>") == "<q>au Havre</q>"
  expect filled("de <cite>[Le Monde]</cite>") == "du <cite>Monde</cite>"
}
