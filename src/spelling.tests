test key_of {
  "DE"       => "de"
  "À"        => "à"
  "A\u{300}" => "à"
  "L’"       => "l'"
  "lʼ"       => "l'"
  "Œuvre"    => "œuvre"
  "Straße"   => "strasse"
}

test "every style of apostrophe ends a word, and none is a letter" {
  apostrophe: Char = each('\'', '’', 'ʼ')
  expect is_apostrophe(apostrophe) and ends_in_apostrophe("l{apostrophe}")
  expect not is_alphanumeric(apostrophe)
}

test is_one_word {
  "à"      => true
  "dell’"  => true
  "într-o" => true
  "का"     => true
  ""       => false
  "'"      => false
  "de l'"  => false
  "d'un"   => false
  "n-"     => false
  "<b>"    => false
}
