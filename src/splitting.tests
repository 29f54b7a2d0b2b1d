import ./sentence { read }

fn words_in(text: Str) -> Text { read([:fixed(text)]).words.map(word => word.text).join("|") }

test words_in {
  ""                              => ""
  "  de\u{a0}le\u{202f}\tchat\n"  => "de|le|chat"
  "jusqu'à l’été, (oui)."         => "jusqu'|à|l’|été|,|(|oui|)|."
  "<b>gran</b>de a<br>b"          => "grande|a|b"
  "prends-le example.de @le a/de" => "prends-le|example.de|@le|a/de"
  "e\u{301}te\u{301} l&#39;an"    => "e\u{301}te\u{301}|l'|an"
  `« a » "b" 'c'`                 => `a|»|b|"|'|c'`
  "a.<br>b"                       => "a|.|b"
}

test "a symbol in a word doesn't split it" {
  symbol = each("-", "\u{2010}", "\u{2011}", "_", "/", "\\", "@", "#", "=", "&", ".")
  expect words_in("a{symbol}de") == "a{symbol}de"
}

fn first_gap(text: Str) -> Gap { read([:fixed(text)]).words[0].gap }

test first_gap {
  "de <i> Anne"      => :spaces
  "de\r\n  Anne"     => :spaces
  "l'ami"            => :spaces
  "de « Anne »"      => :quote
  "de\n«\nAnne »"    => :quote
  `de "Anne"`        => :quote
  "de\r\n\r\nAnne"   => :barrier
  "de <br>Anne"      => :barrier
  "de </p> « Anne »" => :barrier
  "de "              => :barrier
}
