test "a reference is open until something other than its name or its number follows" {
  expect ends_in_open_reference(each("&", "a &am", "R&D", "&frac1", "&#", "&#x2f"))
  expect not ends_in_open_reference(each("", "amp", "& ", "&amp;", "&b=", "&é", "&a#"))
}

test "a tag is open while it could still be an HTML or a numbered one" {
  expect ends_in_open_tag(each("<", "a </", "</tit", "<12", "<12/", "</12/"))
  expect not ends_in_open_tag(each("", "< ", "<=", "<3cm", "<é", "<0>", "</>"))
}
