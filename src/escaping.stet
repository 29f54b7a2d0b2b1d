// Writes plain text as HTML that shows the same characters.

// No tag can start or end in it.
pub spec fn has_no_brackets(html: [u8]) -> Bool {
  every byte in html { byte is not '<' | '>' }
}

// No attribute's value can end in it.
pub spec fn has_no_quotes(html: [u8]) -> Bool {
  every byte in html { byte is not '"' | '\'' }
}

pub fn for_text(plain: Str) -> Text {
  claim has_no_brackets(result)

  plain.replace("&", "&amp;").replace("<", "&lt;").replace(">", "&gt;")
}

// It's for a value in either kind of quotes.
pub fn for_attribute(plain: Str) -> Text {
  claim has_no_brackets(result) and has_no_quotes(result)

  for_text(plain).replace("\"", "&quot;").replace("'", "&#39;")
}

// Undoes `for_text`. Unlike `html.unescape`, it knows no other references.
pub fn undo(escaped: Str) -> Text {
  escaped.replace("&gt;", ">").replace("&lt;", "<").replace("&amp;", "&")
}
