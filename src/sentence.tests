// Puts [ before each word that starts a piece, and ] after each that ends one.
fn edges(pieces: [Piece]) -> Text {
  read(pieces).words
    .map(
      word => "{if word.starts_piece { "[" } else { "" }}{word.text}{if word.ends_piece { "]" } else { "" }}"
    )
    .join(" ")
}

test edges {
  [:fixed("près de "), :inserted("le vieux port"), :fixed(".")] => "près de] [le vieux port] [."
  [:inserted("le ami")]                                         => "[le ami"
  [:fixed("de "), :inserted(""), :fixed(" Anne")]               => "de] [Anne"
  [:fixed("de &agra"), :inserted("ve; le")]                     => "de à] [le"
  [:fixed("de le"), :inserted("s"), :fixed(" amis")]            => "de les] [amis"
  [:fixed(`de <a href="`), :inserted("/le"), :fixed(`">Anne</a>`)] => "de Anne"
}

test "a word has the role of its piece" {
  sentence = read([:fixed("a "), :inserted("b "), :pronoun("c "), :protected("d e")])
  expect sentence.words.map(word => word.role)
    == [:fixed, :inserted, :pronoun, :protected, :protected]
}

test "a word that's only partly marked is protected" {
  expect read([:fixed("l"), :pronoun("e")]).words[0].role == :protected
  expect read([:pronoun("le"), :inserted("s")]).words[0].role == :protected
  expect read([:fixed("le"), :inserted("s")]).words[0].role == :fixed
  expect read([:fixed("l"), :protected(""), :fixed("e")]).words[0].role == :fixed
}
