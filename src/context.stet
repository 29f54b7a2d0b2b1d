// Says what a browser would make of text that's inserted at some offset in HTML.
import html
import html/scan
import ./markup
import ./nesting { Nesting }

pub type Context =
  | text(Enclosure)     // Visible text.
  | attribute           // The quoted value of an attribute that isn't code.
  | noscript_attribute  // The same in a <noscript>, which a </noscript> there would end.
  | code_attribute
  | tag  // Anywhere else in a tag, or anywhere in one that never ends.
  | comment
  | code          // A script, a style sheet or a frame's fallback.
  | foreign_code  // The same in SVG or MathML, where tags are still tags.
  | verbatim      // Visible text in which references aren't understood.
  | unsure        // Browsers may not find the same tags as the tokenizer, from here on.

// An element that changes how the markup in it is read. SVG and MathML are foreign. After broken
// markup, it may be unknown whether they're still open.
pub table Enclosure | start_tag: Str | depth: Int {
  ordinary          | ""             | 0
  title             | "<title>"      | 0
  textarea          | "<textarea>"   | 0
  svg               | "<svg>"        | 1
  math              | "<math>"       | 1
  html_in_foreign   | "<svg><desc>"  | 2
  unknown           | "<svg></div>"  | 1
}

// Stands for a value. It takes up room, and is no part of a reference or the start of a tag.
pub const filler = "_"

pub type Survey {
  // They're in order, and each runs to the start of the next.
  regions: List<Region>,
  pub readonly nesting: Nesting = Nesting.new(),
  // The context in an open element that has only text in it, such as <script> or <title>.
  raw: Context? = none,
  // Where a browser that runs scripts ends the open <noscript>, having read no tags in it.
  noscript_end: Size? = none,
}

type Region { start: Size, context: Context }

pub fn survey(text: Str) -> Survey {
  // With the filler, a comment that's still open at the end has that offset inside it.
  source = text + filler
  var found = Survey { regions: [Region { start: 0, context: :text(:ordinary) }] }
  var tokens = html.tokenizer(source), start = tokens.position
  while tokens.next() is some(token) {
    start = token_start(source, start, tokens.position)
    if not found.is_sure_of(token, source, start, tokens.position) {
      found.add(start + 1, :unsure)
      return found
    }

    found.add_token(token, source, start, tokens.position)
    start = tokens.position
  }

  if start < source.size { found.add(token_start(source, start, source.size) + 1, :tag) }
  found
}

pub fn Survey.context_at(self, offset: Size) -> Context {
  @regions[@regions.partition_point(region => region.start <= offset) - 1].context
}

// The tokenizer skips </>, so that comes at the start of whatever follows it.
fn token_start(source: Str, from: Size, end: Size) -> Size {
  var start = from
  while source[start..end].starts_with("</>") { start += 3 }
  start
}

fn Survey.add(edit self, start: Size, context: Context) { @regions.push(Region { start, context }) }

// The context that the next token starts in.
fn Survey.current(self) -> Context {
  around = @nesting.context()
  if around is :text(_) { @raw else around } else { around }
}

// Whether every browser finds the token at start..end, and the same tags right after it. Only a
// <noscript>, CDATA and raw text are read by what's open around them.
fn Survey.is_sure_of(self, token: html.Token, source: Str, start: Size, end: Size) -> Bool {
  if @noscript_end is some(at) and at < end { return at == start and token is :end(_) }

  if token is :start(tag) and raw_context(tag.name) is not none {
    if @nesting.is_foreign(tag.name) == tag.foreign { return true }

    // With no < before its end tag, it makes no difference whether the text is raw.
    size = source[end..].find('<') else return true
    return tag.name != "plaintext" and scan.is_end_tag(source, end + size, tag.name)
  }

  // A section ends at ]]>, and a comment at the first >.
  written = source[start..end]
  @raw is not none
    or not written.starts_with("<![CDATA[")
    or @nesting.has_cdata() == (token is :text(_))
    or written.ends_with("]]>") and written.count(">") == 1
}

// The context in an HTML element whose text is raw, so that only its own end tag is a tag.
fn raw_context(tag_name: Str) -> Context? {
  match tag_name {
    "title" => :text(:title)
    "textarea" => :text(:textarea)
    "xmp" | "plaintext" => :verbatim
    else => if markup.shows_content(tag_name) { none } else { :code }
  }
}

fn Survey.add_token(edit self, token: html.Token, source: Str, start: Size, end: Size) {
  match token {
    :start(tag) => {
      @add(start + 1, :tag)
      if @current() is :text(_) { @add_attributes(tag, source[..end], start) }
      if @nesting.is_foreign(tag.name) != true {
        @raw = raw_context(tag.name)
        if tag.name == "noscript" and @noscript_end is none {
          @noscript_end = scan.raw_text_end(source, end, tag.name)
        }
      }

      @nesting.start(tag)
    }
    :end(name) => {
      @add(start + 1, :tag)
      @raw = none
      if @noscript_end == start { @noscript_end = none }
      @nesting.end(name)
    }
    :comment(_) => @add(start + 1, :comment)
    :text(_) => {
      reads_markup = @raw is none and @current() is :text(_)
      if reads_markup and source[start..end].starts_with("<![CDATA[") { @add(start + 1, :verbatim) }
    }
  }

  @add(end, @current())
}

const ends_tag_name = ascii_set(" \t\n\u{c}\r/>")

// `tag.attributes` doesn't say where they are, and leaves out repeats.
fn Survey.add_attributes(edit self, tag: html.Tag, source: Str, start: Size) {
  plain: Context = if @noscript_end is none { :attribute } else { :noscript_attribute }
  var at = start + (source[start..].find_in(ends_tag_name) else panic("a tag ends in >"))
  loop {
    at = source.bytes.skip(at, ends_tag_name)
    if at == source.size { return }

    (found, end) = scan.attribute(source, at)
    if found.name_end < found.value_start and source[found.value_start - 1] is '"' | '\'' {
      name = source[found.name_start..found.name_end].lower_ascii()
      is_code = holds_code(tag.name, name, source[found.value_start..found.value_end])
      @add(found.value_start, if is_code { :code_attribute } else { plain })
      @add(end, :tag)
    }

    at = end
  }
}

// The encoding of an <annotation-xml> decides whether the tags in it are read as HTML or as MathML.
fn holds_code(tag_name: Str, attribute: Str, value: Str) -> Bool {
  attribute.starts_with("on")
    or attribute is "style" | "srcdoc"
    or tag_name == "annotation-xml" and attribute == "encoding"
    or attribute is "href" | "xlink:href" | "src" | "action" | "formaction"
      and is_script_address(value)
}

const controls_and_space = ascii_set_where(byte => byte <= ' ')

// A browser skips the spaces and control characters that start an address, and the tabs and line
// endings anywhere in it.
fn is_script_address(written: Str) -> Bool {
  address = html.unescape_attribute(scan.normalize_text(written))
  (scheme, some(_)) =
    address[address.bytes.skip(0, controls_and_space)..].cut(':') else return false
  scheme.split_in(ascii_set("\t\n\r")).list().join("").equals_no_case_ascii("javascript")
}

// Whether more text could make a character reference of the end of this one.
pub fn ends_in_open_reference(text: Str) -> Bool {
  text.cut_last('&').1 is some(rest) and is_alphanumeric(rest.trim_prefix("#"))
}

// Whether more text could make a tag of the end of this one, where a tag could start. That may be
// a numbered tag, or the end tag of a <title>, a <textarea> or a <noscript>.
pub fn ends_in_open_tag(text: Str) -> Bool {
  rest = text.cut_last('<').1 else return false
  if rest.strip_prefix("/") is some(name) { return is_alphanumeric(name.trim_suffix("/")) }
  rest.trim_suffix("/").bytes.all(byte => byte.is_digit())
}

fn is_alphanumeric(text: Str) -> Bool {
  text.bytes.all(byte => byte.is_letter() or byte.is_digit())
}
