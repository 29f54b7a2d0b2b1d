// Writes plain text as HTML that shows the same characters.

pub fn for_text(plain: Str) -> Text {
  plain.replace("&", "&amp;").replace("<", "&lt;").replace(">", "&gt;")
}

// It's for a value in either kind of quotes.
pub fn for_attribute(plain: Str) -> Text {
  for_text(plain).replace("\"", "&quot;").replace("'", "&#39;")
}

// Undoes `for_text`. Unlike `html.unescape`, it knows no other references.
pub fn undo(escaped: Str) -> Text {
  escaped.replace("&gt;", ">").replace("&lt;", "<").replace("&amp;", "&")
}
