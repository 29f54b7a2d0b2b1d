// Finds the characters that a reader sees in marked-up text. Whatever lies between them is markup.
import html
import unicode
import html/appearance

// One visible character, and the bytes of the source that spell it, such as "é" or "&eacute;".
pub data Glyph {
  char: Char,
  start: Size,
  end: Size,
  // Whether a tag that parts words, such as <br> or </p>, lies between it and the glyph before.
  follows_break: Bool,
  // Whether it's the first in a <sup> or a <sub>.
  leaves_baseline: Bool,
}

type Reader { glyphs: List<Glyph> = [], has_break: Bool = false, leaves_baseline: Bool = false }

// Each has some of the source's first `size` bytes, and no two overlap.
pub spec fn are_in_order(glyphs: [Glyph], size: Int) -> Bool {
  every i, glyph in glyphs {
    glyph.start < glyph.end <= size and every earlier in 0..i { glyphs[earlier].end <= glyph.start }
  }
}

pub fn glyphs_of(source: Str) -> List<Glyph> {
  claim are_in_order(result, source.size)

  var reader = Reader {}, tokens = html.tokenizer(source), start = 0, is_code = false
  while tokens.next() is some(token) {
    match token {
      :start(tag) => {
        is_code = holds_code(tag.name)
        if is_off_baseline(tag.name) { reader.leaves_baseline = true }
        if tag.is_self_closing and tag.name != "wbr" or parts_words(tag.name) {
          reader.has_break = true
        }
      }
      :end(name) => {
        is_code = false
        if is_off_baseline(name) { reader.leaves_baseline = false }
        if parts_words(name) { reader.has_break = true }
      }
      :text(_) => if not is_code { reader.read_text(source[..tokens.position], start) }
      :comment(_) => {}
    }

    start = tokens.position
  }

  reader.glyphs
}

// The tokenizer returns what's in these as text, but it's a program, a style sheet or more HTML.
fn holds_code(tag_name: Str) -> Bool {
  tag_name is "script" | "style" | "iframe" | "noembed" | "noframes"
}

fn is_off_baseline(tag_name: Str) -> Bool { tag_name is "sup" | "sub" }

fn parts_words(tag_name: Str) -> Bool {
  appearance.separates_words(tag_name) or holds_code(tag_name) or is_object(tag_name)
}

// These show something other than text, so the words on either side of one don't meet.
fn is_object(tag_name: Str) -> Bool {
  tag_name is "img" | "input" | "svg" | "math" | "canvas" | "video" | "audio" | "embed" | "object"
}

// Reads `source` from `from` to its end, where there are no HTML tags.
fn Reader.read_text(edit self, source: Str, from: Size) {
  // The tokenizer doesn't claim that it only moves forward.
  require (@glyphs.last()?.end else 0) <= from
  claim if are_in_order(old @glyphs, from) { are_in_order(@glyphs, source.size) }

  var rest = source[from..]
  while not rest.is_empty() {
    invariant if are_in_order(old @glyphs, from) { are_in_order(@glyphs, source.size - rest.size) }

    start = source.size - rest.size
    if numbered_tag_at(rest) is some(tag) {
      if tag.is_self_closing { @has_break = true }
      rest = rest[tag.size..]
      continue
    }

    (char, size) = character_at(rest)
    rest = rest[size..]

    // Soft hyphens and the direction marks that formatters put around values are as good as markup.
    if unicode.is_default_ignorable(char) { continue }
    @glyphs.push(Glyph {
      char,
      start,
      end: start + size,
      follows_break: @has_break,
      leaves_baseline: @leaves_baseline,
    })

    @has_break = false
    @leaves_baseline = false
  }
}

data NumberedTag { size: Size, is_self_closing: Bool }

const digits = ascii_set("0123456789")

// Translation libraries write <0>, <0/> and </>, which HTML doesn't count as tags. It takes </0>
// for a comment, but for text inside a <title> or a <textarea>.
fn numbered_tag_at(text: Str) -> NumberedTag? {
  if text.starts_with("</>") { return NumberedTag { size: 3, is_self_closing: false } }
  if not text.starts_with("<") { return none }

  start = if text.starts_with("</") { 2 } else { 1 }
  end = text.bytes.skip(start, digits)
  if end == start { return none }
  if text[end..].starts_with(">") { return NumberedTag { size: end + 1, is_self_closing: false } }
  if text[end..].starts_with("/>") { return NumberedTag { size: end + 2, is_self_closing: true } }
  none
}

// Returns the character that `text` starts with, and how many bytes spell it.
fn character_at(text: Str) -> (Char, Size) {
  claim result.1 > 0

  if reference_at(text) is some(found) { return found }

  var rest = text
  char = rest.next_char() else panic("the text isn't empty")
  (char, text.size - rest.size)
}

// A reference needs its semicolon here. Without one, respelling the word after it could change what
// it refers to, as when "&#x20à" becomes "&#x20au".
fn reference_at(text: Str) -> (Char, Size)? {
  (decoded, size) = try html.parse_reference(try text.strip_prefix("&"), false)
  [char] = decoded.char_list() else return none
  if text[size] == ';' { (char, size + 1) } else { none }
}
