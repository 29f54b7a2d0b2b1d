// Spells the form that a text's first word elides to.
fn elided(form: Str, text: Str) -> Text {
  read = sentence.read([:fixed(text)]).words
  Capitals.of(read).spell_elided(form, read[0], read[1])
}

test elided {
  "d'", "de ANNE"     => "d'"
  "d'", "De Anne"     => "D'"
  "qu'", "QUE il"     => "QU'"
  "ed", "E OPERE"     => "ED"
  "ed", "E O"         => "Ed"
  "ed", "E ENI ha"    => "Ed"
  "ed", "E ENI<br>ha" => "ED"
}

// Spells the form that a text's first two words merge to.
fn merged(form: Str, text: Str) -> Text {
  read = sentence.read([:fixed(text)]).words
  Capitals.of(read).spell_merged(form, read[0], read[1])
}

test merged {
  "du", "de LE"       => "du"
  "du", "De LE"       => "Du"
  "du", "DE le"       => "DU"
  "au", "À Le"        => "Au"
  "au", "À LE"        => "AU"
  "au", "À LE port"   => "AU"
  "au", "A\u{300} le" => "Au"
  "às", "A as"        => "Às"
  "às", "A A"         => "Às"
  "ǆa", "Da le"       => "ǅa"
}
