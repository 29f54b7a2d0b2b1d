// Resolves French sentences. In a text, [ and ] go around an inserted value.
import elision { Piece }
import ../demo/french
import ./helpers { resolved, said }

test "a small word elides before a vowel" {
  expect said("Je viens de [Orléans].") == "Je viens d'Orléans."
  expect said("Je viens de [Paris].") == "Je viens de Paris."
  expect said("[la] [école] que [il] aime") == "l'école qu'il aime"
  expect said("[le ami] de [Yves]") == "l'ami d'Yves"
  expect said("si [il] vient, si [elle] vient") == "s'il vient, si elle vient"
  expect said("ce [ami] et ma [amie]") == "cet ami et mon amie"
  expect said("de [] [amis]") == "d'amis"
  expect resolved([]) == ""
}

test "a rule for certain words doesn't apply before a compound that starts with one" {
  expect said("ce [en-tête], et ce [en] est un") == "cet en-tête, et c'en est un"
}

test "a listed word blocks elision" {
  expect said("le [hibou] et le [homme]") == "le hibou et l'homme"
  expect said("le [héros] et la [héroïne]") == "le héros et l'héroïne"
  expect said("de [Haute-Savoie]") == "de Haute-Savoie"
  expect said("de [<b>H</b>ollande]") == "de <b>H</b>ollande"
}

test "an elided word keeps its capitals" {
  expect said("De [Orléans] à Paris") == "D'Orléans à Paris"
  expect said("Oui. De [Orléans]") == "Oui. D'Orléans"
  expect said("QUE [IL] VIENNE") == "QU'IL VIENNE"
}

test "elision reaches across formatting" {
  expect said("de <b>[Orléans]</b>") == "d'<b>Orléans</b>"
  expect said("<i>de </i> [<b> Orléans</b>]") == "<i>d'</i><b>Orléans</b>"
  expect said("<b>L</b>e [ami]") == "<b>L'</b>ami"
  expect said("de&nbsp;[&Eacute;vreux]") == "d'&Eacute;vreux"
  expect said("de&nb[sp;Anne]") == "d'Anne"
  expect said("de <0>\u{2068}[Anne]\u{2069}</0>") == "d'<0>\u{2068}Anne\u{2069}</0>"
  expect said("<title>de <0>[le]</0> ami</title>") == "<title>de <0>l'</0>ami</title>"
  expect said("de «\u{a0}[Antigone]\u{a0}»") == "d'«\u{a0}Antigone\u{a0}»"
}

test "words that don't meet are left alone" {
  template = each(
    "de, [Anne]",
    "de ([Anne])",
    "de<br>[Anne]",
    "<td>de</td><td>[Anne]</td>",
    "de\n\n[Anne]",
    "de [<img src=a.png>] à",
    `<a title="de [Anne]">ici</a>`,
    "<script>de [Anne]</script>",
    "prends-le [avec] toi",
    "example.de [est] ouvert",
    "<b>gran</b>de [amie]",
    "[Anne] voit le ami ici",
  )

  expect said(template) == template.replace("[", "").replace("]", "")
}

test "part of a word or an address isn't taken for a small word" {
  template = each(
    "[La novel·la] és bona",
    "[citoyen·ne] à Paris",
    "[https://example.org/?q=tour+de] est ouvert",
    "de [le+ami@example.org]",
  )

  expect said(template) == template.replace("[", "").replace("]", "")
}

test "the end of a name isn't taken for a small word" {
  expect said("[Minh Le] a écrit à [Jack Ma] hier") == "Minh Le a écrit à Jack Ma hier"
  expect said("[près de] [Orléans]") == "près d'Orléans"
  expect said("[PRÈS DE] [ORLÉANS]") == "PRÈS DE ORLÉANS"
  expect said("[Le] [ami]") == "L'ami"
}

test "a word that a merge leaves at the start of its value changes now, and not on a second pass" {
  expect said("près de [les De Angelis]") == "près des D'Angelis"
  expect resolved([:fixed("près de "), :inserted("les "), :protected("De Angelis")])
    == "près des De Angelis"
}

test "a name that starts with a small word only stays whole if it's protected" {
  expect said("de [De Angelis]") == "de D'Angelis"
  expect resolved([:fixed("de "), :protected("De Angelis")]) == "de De Angelis"
}

test "a protected title doesn't elide, but the word before it does" {
  expect resolved([:fixed("de "), :protected("Antigone")]) == "d'Antigone"
  expect resolved([:protected("Le"), :fixed(" a écrit")]) == "Le a écrit"
}

test "a preposition merges with an article" {
  expect said("de [Le Havre] à [les Andelys]") == "du Havre aux Andelys"
  expect said("de le [chat] à [le] [chien]") == "du chat au chien"
  expect said("[près de] les [arbres]") == "près des arbres"
  expect said("de [la Rochelle]") == "de la Rochelle"
  expect said("Tu penses à [lequel]?") == "Tu penses auquel?"
  expect said("de le[s] [amis]") == "des amis"
}

test "elision is settled before merging" {
  template = each("de le [ami]", "de [le ami]", "de [le] [ami]", "[de] le ami", "[de le] ami")
  expect said(template) == "de l'ami"
  expect said(template.replace("ami", "hibou")) == "du hibou"
  expect said(template.replace("ami", "« ami »")) == "de l'« ami »"
}

test "a merged word meets its new neighbors" {
  expect said("[jusque] à [Le Havre]") == "jusqu'au Havre"
  expect said("jusqu'à [Le Havre]") == "jusqu'au Havre"
  expect said("beaucoup de [des amis]") == "beaucoup d'amis"
  expect said("beaucoup de [des chats]") == "beaucoup de chats"
  expect said("beaucoup de [des]<br>[amis]") == "beaucoup de<br>amis"
}

test "a merged word takes the capitals of the first" {
  expect said("À [Le Havre]") == "Au Havre"
  expect said("À [LE HAVRE]") == "AU HAVRE"
  expect said("à [LE HAVRE]") == "au HAVRE"
}

test "merging reaches across formatting, and leaves one space outside it" {
  expect said(`à <a href="/le">[Le Havre]</a>`) == `au <a href="/le">Havre</a>`
  expect said("<b>de [le]</b> chat") == "<b>du</b> chat"
  expect said("de <b>[le]</b> chat") == "du<b></b> chat"
  expect said("de [<b>le</b> chat]") == "du<b></b> chat"
  expect said("de <b>[le <br> chat]</b>") == "du <b><br> chat</b>"
  expect said("à le&nbsp;[3 mai]") == "au&nbsp;3 mai"
  expect said("à le \n[chat]") == "au \nchat"
}

test "words that don't meet aren't merged" {
  template = each(
    "Demandez à [Anne] de le dire",
    "de « [Le Monde] »",
    "de<br>[Le Havre]",
    "de [Le-Mans]",
    "[Rahul De] le sait",
    "[Marie de Le] vient",
  )

  expect said(template) == template.replace("[", "").replace("]", "")
}

test "a pronoun elides, but never merges" {
  expect resolved([:fixed("de "), :pronoun("le"), :inserted(" voir")]) == "de le voir"
  expect resolved([:fixed("à "), :pronoun("<b>les</b> aider")]) == "à <b>les</b> aider"
  expect resolved([:fixed("de "), :pronoun("le"), :inserted(" aider")]) == "de l'aider"
}

test "a protected title never merges" {
  expect resolved([:fixed("de "), :protected("<i>Les Misérables</i>")])
    == "de <i>Les Misérables</i>"
  expect resolved([:protected("Lettre à"), :fixed(" le dit")]) == "Lettre à le dit"
}

test "each piece keeps its mark, and a merged word is in its first word's piece" {
  pieces: List<Piece> = [
    :fixed("de "),
    :inserted("Le Mans"),
    :fixed(" à "),
    :inserted("lequel"),
    :protected(" X"),
    :pronoun(" le"),
  ]
  expect elision.resolve_pieces(pieces, french.rules()) == [
    :fixed("du "),
    :inserted("Mans"),
    :fixed(" auquel"),
    :inserted(""),
    :protected(" X"),
    :pronoun(" le"),
  ]
}

test "a word doesn't change if a marked piece holds part of one of its character references" {
  pieces: List<Piece> = each(
    [:fixed("&agra"), :protected("ve;"), :fixed(" le chat")],
    [:fixed("&agra"), :pronoun("ve;"), :fixed(" le chat")],
    [:fixed("&ag"), :protected("ra"), :fixed("ve; "), :inserted("le chat")],
    [:pronoun("l&#10"), :fixed("1; ami")],
  )

  expect elision.resolve_pieces(pieces, french.rules()) == pieces
}

test "a value inside a tag or a comment leaves the template's words alone" {
  template = each(
    `Merci de <a href="[/aide]">le signaler</a>`,
    `Merci de <a href="[]">le signaler</a>`,
    `Pensez à <a href="/p/[7]/[edit]">les relire</a>`,
    `Merci de le <a href="[/x]">dire</a>`,
    `de <a href="[/x]">A à Z</a>`,
    `de <a href="[/p]">le port</a>`,
    "Merci de <!-- [x] --> le dire",
  )

  expect said(template) == template.replace("[", "").replace("]", "")
}

test "a marked value inside a tag leaves them alone too, and every piece comes back" {
  value: Piece = each(:pronoun("/aide"), :protected("/aide"))
  pieces: List<Piece> = [:fixed(`Merci de <a href="`), value, :fixed(`">le signaler</a>`)]
  expect elision.resolve_pieces(pieces, french.rules()) == pieces
}

test "words still meet at a visible value, beside a value inside a tag" {
  expect said(`près de <a href="[/v/76]">[Le Havre]</a>`) == `près du <a href="/v/76">Havre</a>`
  expect said(`[à] <a href="[/p]">le port</a>`) == `au <a href="/p">port</a>`
  expect said(`de le <a href="[/u]">[]ami</a>`) == `de l'<a href="/u">ami</a>`
}

test "words don't run across the marks that <q> shows" {
  template = each(
    "un article de <q>[Le Monde]</q>",
    `de [<Q lang="fr">Le Monde</Q>]`,
    "Le mot <q>[de]</q> est court",
    "Le mot <q>[à]</q> les relie",
    `de <a href="[/t]"><q>[Les Échos]</q></a>`,
  )

  expect said(template) == template.replace("[", "").replace("]", "")
}

test "elision reaches past <q>, and words merge before it, inside it and across other tags" {
  expect said("de <q>[Antigone]</q>") == "d'<q>Antigone</q>"
  expect said(`de le <a href="[/t]"><q>[ami]</q></a>`) == `de l'<a href="/t"><q>ami</q></a>`
  expect said("de le <q>[port]</q>") == "du <q>port</q>"
  expect said("<q>à [Le Havre]</q>") == "<q>au Havre</q>"
  expect said("de <cite>[Le Monde]</cite>") == "du <cite>Monde</cite>"
}
