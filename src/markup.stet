// Finds the characters that a reader sees in marked-up text. Whatever lies between them is markup.
import html
import unicode
import html/appearance

// One visible character, and the bytes of the source that spell it, such as "é" or "&eacute;".
// The mark that <q> or </q> shows has no bytes. It's just before its tag, which stays markup.
pub data Glyph {
  char: Char,
  start: Size,
  end: Size,
  // Whether a tag that parts words, such as <br> or </p>, lies between it and the glyph before.
  follows_break: Bool,
  // Whether it's the first in a <sup> or a <sub>.
  leaves_baseline: Bool,
}

// The bytes of a tag or a comment, with its < and its >.
pub data Tag { start: Size, end: Size }

// Both are in the order of the source.
pub data Reading { glyphs: List<Glyph>, tags: List<Tag> }

type Reader {
  glyphs: List<Glyph> = [],
  tags: List<Tag> = [],
  has_break: Bool = false,
  leaves_baseline: Bool = false,
}

// Each is in the source's first `size` bytes, only a quotation mark is empty, and no two overlap.
pub spec fn are_in_order(glyphs: [Glyph], size: Int) -> Bool {
  every i, glyph in glyphs {
    (glyph.start < glyph.end <= size or glyph.char is '«' | '»' and glyph.start == glyph.end < size)
      and every earlier in 0..i { glyphs[earlier].end <= glyph.start }
  }
}

pub fn read(source: Str) -> Reading {
  claim are_in_order(result.glyphs, source.size)

  var reader = Reader {}, tokens = html.tokenizer(source), start = tokens.position
  var content = Content.text
  while tokens.next() is some(token) {
    if token is not :text(_) { start = reader.add_tag(source, start, tokens.position) }
    match token {
      :start(tag) => {
        content = content_of(tag.name)
        if is_off_baseline(tag.name) { reader.leaves_baseline = true }
        if tag.is_self_closing and tag.name != "wbr" or parts_words(tag.name) {
          reader.has_break = true
        }

        if tag.name == "q" { reader.add_mark('«', source, start) }
      }
      :end(name) => {
        content = :text
        if is_off_baseline(name) { reader.leaves_baseline = false }
        if parts_words(name) { reader.has_break = true }
        if name == "q" { reader.add_mark('»', source, start) }
      }
      :text(_) => match content {
        :text => reader.read_text(source[..tokens.position], start)
        :fallback => reader.read_fallback(source[..tokens.position], start)
        :code => {}
      }
      :comment(_) => {}
    }

    start = tokens.position
  }

  Reading { glyphs: reader.glyphs, tags: reader.tags }
}

// What the tokenizer returns as text may also be a program, a style sheet or more HTML.
type Content = text | code | fallback

fn content_of(tag_name: Str) -> Content {
  match tag_name {
    "script" | "style" => :code
    "iframe" | "noembed" | "noframes" => :fallback
    else => :text
  }
}

pub fn shows_content(tag_name: Str) -> Bool { content_of(tag_name) == :text }

fn is_off_baseline(tag_name: Str) -> Bool { tag_name is "sup" | "sub" }

fn parts_words(tag_name: Str) -> Bool {
  appearance.separates_words(tag_name) or not shows_content(tag_name) or is_object(tag_name)
}

// These show something other than text, so the words on either side of one don't meet.
fn is_object(tag_name: Str) -> Bool {
  tag_name is "img" | "input" | "svg" | "math" | "canvas" | "video" | "audio" | "embed" | "object"
}

// Where the token that the tokenizer found in from..end really starts. That's after any </>, which
// the tokenizer skips.
pub inline fn token_start(source: Str, from: Size, end: Size) -> Size {
  var start = from
  while source[start..end].starts_with("</>") { start += "</>".size }
  start
}

// Adds the tag or the comment in from..end, and each </> before it, and returns where it starts.
fn Reader.add_tag(edit self, source: Str, from: Size, end: Size) -> Size {
  start = token_start(source, from, end)
  for at in from..start by "</>".size { @tags.push(Tag { start: at, end: at + "</>".size }) }
  @tags.push(Tag { start, end })
  start
}

// Adds the quotation mark that's shown by the tag which starts `at` this byte.
fn Reader.add_mark(edit self, char: Char, source: Str, at: Size) {
  require char is '«' | '»', (@glyphs.last()?.end else 0) <= at < source.size
  claim if are_in_order(old @glyphs, source.size) { are_in_order(@glyphs, source.size) }

  @add_glyph(char, at, at)
}

fn Reader.add_glyph(edit self, char: Char, start: Size, end: Size) {
  @glyphs.push(Glyph {
    char,
    start,
    end,
    follows_break: @has_break,
    leaves_baseline: @leaves_baseline,
  })

  @has_break = false
  @leaves_baseline = false
}

// Reads `source` from `from` to its end, which is HTML that isn't shown.
fn Reader.read_fallback(edit self, source: Str, from: Size) {
  var tokens = html.tokenizer(source[from..]), start = from + tokens.position
  while tokens.next() is some(token) {
    if token is not :text(_) { _ = @add_tag(source, start, from + tokens.position) }
    start = from + tokens.position
  }
}

// Reads `source` from `from` to its end, where there are no HTML tags.
fn Reader.read_text(edit self, source: Str, from: Size) {
  // The tokenizer doesn't claim that it only moves forward.
  require if @glyphs.last() is some(last) { last.start < from and last.end <= from }
  claim if are_in_order(old @glyphs, from) { are_in_order(@glyphs, source.size) }

  var rest = source[from..]
  while not rest.is_empty() {
    invariant if are_in_order(old @glyphs, from) { are_in_order(@glyphs, source.size - rest.size) }

    start = source.size - rest.size
    if numbered_tag_at(rest) is some(tag) {
      @tags.push(Tag { start, end: start + tag.size })
      if tag.is_self_closing { @has_break = true }
      rest = rest[tag.size..]
      continue
    }

    (char, size) = character_at(rest)
    rest = rest[size..]

    // Soft hyphens and the direction marks that formatters put around values are as good as markup.
    if not unicode.is_default_ignorable(char) { @add_glyph(char, start, start + size) }
  }
}

pub data NumberedTag { size: Size, is_self_closing: Bool }

const digits = ascii_set("0123456789")

// Translation libraries write <0>, <0/> and </>, which HTML doesn't count as tags. It takes </0>
// for a comment, but for text inside a <title> or a <textarea>.
pub fn numbered_tag_at(text: Str) -> NumberedTag? {
  if text.starts_with("</>") { return NumberedTag { size: 3, is_self_closing: false } }
  if not text.starts_with("<") { return none }

  start = if text.starts_with("</") { 2 } else { 1 }
  end = text.bytes.skip(start, digits)
  if end == start { return none }
  if text[end..].starts_with(">") { return NumberedTag { size: end + 1, is_self_closing: false } }
  if text[end..].starts_with("/>") { return NumberedTag { size: end + 2, is_self_closing: true } }
  none
}

// Returns the character that `text` starts with, and how many bytes spell it.
fn character_at(text: Str) -> (Char, Size) {
  claim result.1 > 0

  if reference_at(text) is some(found) { return found }

  var rest = text
  char = rest.next_char() else panic("the text isn't empty")
  (char, text.size - rest.size)
}

// A reference needs its semicolon here. Without one, respelling the word after it could change what
// it refers to, as when "&#x20à" becomes "&#x20au".
fn reference_at(text: Str) -> (Char, Size)? {
  (decoded, size) = try html.parse_reference(try text.strip_prefix("&"), false)
  [char] = decoded.char_list() else return none
  if text[size] == ';' { (char, size + 1) } else { none }
}
