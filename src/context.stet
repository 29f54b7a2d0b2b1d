// Says what a browser would make of text that's inserted at some offset in HTML.
import html
import html/scan
import ./markup

pub type Context =
  | text(Enclosure)  // Visible text.
  | attribute        // The quoted value of an attribute that isn't code.
  | code_attribute
  | tag  // Anywhere else in a tag, or anywhere in one that never ends.
  | comment
  | code          // A script, a style sheet or a frame's fallback.
  | foreign_code  // The same in SVG or MathML, where tags are still tags.
  | verbatim      // Visible text in which references aren't understood.

// An element that changes how the markup in it is read. SVG and MathML are foreign.
pub table Enclosure | start_tag: Str {
  ordinary          | ""
  title             | "<title>"
  textarea          | "<textarea>"
  svg               | "<svg>"
  math              | "<math>"
  html_in_foreign   | "<svg><desc>"
}

// Stands for a value. It takes up room, and is no part of a reference or the start of a tag.
pub const filler = "_"

// The regions are in order, and each runs to the start of the next.
pub type Survey { regions: List<Region>, open: List<Element> = [] }

type Region { start: Size, context: Context }

// An open element that gives its contents a context of their own.
type Element { name: Text, context: Context }

pub fn survey(text: Str) -> Survey {
  // With the filler, a comment that's still open at the end has that offset inside it.
  source = text + filler
  var found = Survey { regions: [Region { start: 0, context: :text(:ordinary) }] }
  var tokens = html.tokenizer(source), start = tokens.position
  while tokens.next() is some(token) {
    found.add_token(token, source[..tokens.position], token_start(source, start, tokens.position))
    start = tokens.position
  }

  if start < source.size { found.add(token_start(source, start, source.size) + 1, :tag) }
  found
}

pub fn Survey.context_at(self, offset: Size) -> Context {
  @regions[@regions.partition_point(region => region.start <= offset) - 1].context
}

// The tokenizer skips </>, so that comes at the start of whatever follows it.
fn token_start(source: Str, from: Size, end: Size) -> Size {
  var start = from
  while source[start..end].starts_with("</>") { start += 3 }
  start
}

fn Survey.add(edit self, start: Size, context: Context) { @regions.push(Region { start, context }) }

// The context that the next token starts in.
fn Survey.current(self) -> Context { @open.last()?.context else :text(:ordinary) }

// Adds the token that runs from `start` to the end of `source`.
fn Survey.add_token(edit self, token: html.Token, source: Str, start: Size) {
  match token {
    :start(tag) => {
      @add(start + 1, :tag)
      if @current() is :text(_) { @add_attributes(tag, source, start) }
      @open_element(tag)
    }
    :end(name) => {
      @add(start + 1, :tag)
      if @open.last() is some(element) and element.name == name { _ = @open.pop() }
    }
    :comment(_) => @add(start + 1, :comment)
    :text(_) => {
      reads_markup = @current() is :text(enclosure) and enclosure is not :title | :textarea
      if reads_markup and source[start..].starts_with("<![CDATA[") { @add(start + 1, :verbatim) }
    }
  }

  @add(source.size, @current())
}

// In SVG a script can have elements in it, and all of their text is still code.
fn Survey.open_element(edit self, tag: html.Tag) {
  inner = context_inside(tag, @current()) else return
  context = if @current() is :text(_) { inner } else { @current() }
  @open.push(Element { name: tag.name, context })
}

// Returns none if the tag leaves the context as it was. Only SVG and MathML can close with a />.
fn context_inside(tag: html.Tag, outside: Context) -> Context? {
  if tag.is_self_closing and (tag.foreign or tag.name is "svg" | "math") { return none }
  if not markup.shows_content(tag.name) {
    return if tag.foreign { :foreign_code } else { :code }
  }

  if tag.foreign and outside is :text(:svg | :math) {
    if holds_html(tag.name, outside) { return :text(:html_in_foreign) }

    // A nested one changes nothing, but its end tag mustn't be taken for the outer one's.
    return if tag.name is "svg" | "math" { outside } else { none }
  }

  match tag.name {
    "svg" => :text(:svg)
    "math" => :text(:math)
    "title" => :text(:title)
    "textarea" => :text(:textarea)
    "xmp" | "plaintext" => :verbatim
    else => none
  }
}

// `html.is_integration_tag` doesn't tell SVG's names from MathML's.
table holds_html(tag_name: Str, outside: Context) -> Bool {
  "foreignobject" or "desc" or "title"    | :text(:svg)  => true
  "mi" or "mo" or "mn" or "ms" or "mtext" | :text(:math) => true
  _                                       | _            => false
}

const ends_tag_name = ascii_set(" \t\n\u{c}\r/>")

// `tag.attributes` doesn't say where they are, and leaves out repeats.
fn Survey.add_attributes(edit self, tag: html.Tag, source: Str, start: Size) {
  var at = start + (source[start..].find_in(ends_tag_name) else panic("a tag ends in >"))
  loop {
    at = source.bytes.skip(at, ends_tag_name)
    if at == source.size { return }

    (found, end) = scan.attribute(source, at)
    if found.name_end < found.value_start and source[found.value_start - 1] is '"' | '\'' {
      name = source[found.name_start..found.name_end].lower_ascii()
      is_code = holds_code(tag.name, name, source[found.value_start..found.value_end])
      @add(found.value_start, if is_code { :code_attribute } else { :attribute })
      @add(end, :tag)
    }

    at = end
  }
}

// The encoding of an <annotation-xml> decides whether the tags in it are read as HTML or as MathML.
fn holds_code(tag_name: Str, attribute: Str, value: Str) -> Bool {
  attribute.starts_with("on")
    or attribute is "style" | "srcdoc"
    or tag_name == "annotation-xml" and attribute == "encoding"
    or attribute is "href" | "xlink:href" | "src" | "action" | "formaction"
      and is_script_address(value)
}

const controls_and_space = ascii_set_where(byte => byte <= ' ')

// A browser skips the spaces and control characters that start an address, and the tabs and line
// endings anywhere in it.
fn is_script_address(written: Str) -> Bool {
  address = html.unescape_attribute(scan.normalize_text(written))
  (scheme, some(_)) =
    address[address.bytes.skip(0, controls_and_space)..].cut(':') else return false
  scheme.split_in(ascii_set("\t\n\r")).list().join("").equals_no_case_ascii("javascript")
}

// Whether more text could make a character reference of the end of this one.
pub fn ends_in_open_reference(text: Str) -> Bool {
  text.cut_last('&').1 is some(rest) and is_alphanumeric(rest.trim_prefix("#"))
}

// Whether more text could make a tag of the end of this one, which is visible text. That may be a
// numbered tag, or the end tag of a <title> or a <textarea>.
pub fn ends_in_open_tag(text: Str) -> Bool {
  rest = text.cut_last('<').1 else return false
  if rest.strip_prefix("/") is some(name) { return is_alphanumeric(name.trim_suffix("/")) }
  rest.trim_suffix("/").bytes.all(byte => byte.is_digit())
}

fn is_alphanumeric(text: Str) -> Bool {
  text.bytes.all(byte => byte.is_letter() or byte.is_digit())
}
