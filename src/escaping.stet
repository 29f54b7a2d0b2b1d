// Writes plain text as HTML that shows the same characters.
import ./sentence

// No tag can start or end in it.
pub spec fn has_no_brackets(html: [u8]) -> Bool {
  every byte in html { byte is not '<' | '>' }
}

// The only tag that can start or end in it is a whole <br>.
pub spec fn has_only_breaks(html: [u8]) -> Bool {
  every at, byte in html {
    (byte != '<' or is_break_at(html, at)) and (byte != '>' or is_break_at(html, at - 3))
  }
}

spec fn is_break_at(html: [u8], at: Int) -> Bool { html.slice(at, at + 4) == "<br>".bytes }

// No attribute's value can end in it.
pub spec fn has_no_quotes(html: [u8]) -> Bool {
  every byte in html { byte is not '"' | '\'' }
}

pub fn for_text(plain: Str) -> Text {
  claim has_no_brackets(result)

  plain.replace("&", "&amp;").replace("<", "&lt;").replace(">", "&gt;")
}

// It's for a value in either kind of quotes.
pub fn for_attribute(plain: Str) -> Text {
  claim has_no_brackets(result) and has_no_quotes(result)

  for_text(plain).replace("\"", "&quot;").replace("'", "&#39;")
}

// Like `for_text`, but each line ending and tab gets a <br> before it, so that it parts words.
pub fn for_lines(plain: Str) -> Text {
  claim has_only_breaks(result)

  escaped = for_text(plain)
  var html = ""
  for char in escaped.chars {
    if char == '\t' or sentence.is_line_ending(char) { html.add("<br>") }
    html.push_char(char)
  }

  html
}

// Undoes `for_text` and `for_lines`. Unlike `html.unescape`, it knows no other references.
pub fn undo(escaped: Str) -> Text {
  escaped.replace("<br>", "").replace("&gt;", ">").replace("&lt;", "<").replace("&amp;", "&")
}
