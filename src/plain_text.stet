// Takes plain text through the rest of the package, which only reads HTML.
//
// On the way in, the template and its values are escaped, so that they show the same characters.
// But HTML takes a line ending or a tab for a space, which an elision or a merge could remove. So
// each one that's in a value, or in the spaces after a placeholder, gets a hidden <br> before it,
// which parts the words.
//
// On the way out, every <br> is taken out, and then the escaping is undone. A <br> that the user
// typed is still escaped at the first of those steps, so it comes back.
import unicode
import ./braces { Located }
import ./characters
import ./escaping
import ./segment { Segment, Slot }

const hidden_break = "<br>"

// The only tag that can start or end in it is a whole <br>.
pub spec fn has_only_breaks(html: [u8]) -> Bool {
  every at, byte in html {
    (byte != '<' or is_break_at(html, at)) and (byte != '>' or is_break_at(html, at - 3))
  }
}

spec fn is_break_at(html: [u8], at: Int) -> Bool { html.slice(at, at + 4) == "<br>".bytes }

pub fn segments_of(parts: [Located]) -> List<Segment> {
  var segments = List<Segment>(), follows_placeholder = false
  segments.reserve(parts.size)
  for located in parts {
    segments.push(match located.part {
      :fixed(text) => :own(:fixed(own_html(text, edit follows_placeholder)))
      :pronoun(words) => :own(:pronoun(own_html(words, edit follows_placeholder)))
      :protected(words) => :own(:protected(own_html(words, edit follows_placeholder)))
      :placeholder(name) => {
        follows_placeholder = true
        :slot(Slot { name, setting: :plain_text })
      }
    })
  }

  segments
}

// Writes some of the template's own text. The spaces after a placeholder are written as a value is,
// and may run through several parts, so `follows_placeholder` lasts until something else comes.
fn own_html(text: Str, edit follows_placeholder: Bool) -> Text {
  spaces = if follows_placeholder { leading_spaces(text) } else { "" }
  rest = text[spaces.size..]
  if not rest.is_empty() { follows_placeholder = false }
  with_breaks(spaces) + escaping.for_text(rest)
}

// They include line endings, tabs and the invisible characters that a reader skips.
fn leading_spaces(text: Str) -> Str {
  var size = 0
  for char in text.chars {
    if not (char.is_space() or unicode.is_default_ignorable(char)) { break }
    size += char.utf8_size()
  }

  text[..size]
}

// Writes a value, with a hidden break before each line ending and tab.
pub fn with_breaks(plain: Str) -> Text {
  claim has_only_breaks(result)

  escaped = escaping.for_text(plain)
  var html = ""
  for char in escaped.chars {
    if char == '\t' or characters.is_line_ending(char) { html.add(hidden_break) }
    html.push_char(char)
  }

  html
}

pub fn from_html(resolved: Str) -> Text { escaping.undo(resolved.replace(hidden_break, "")) }
