// Finds the context at each offset of some HTML.
import html
import html/scan
import ./attribute
import ./context { Context }
import ./markup
import ./nesting { CdataReading, Nesting, TagReading }

// Stands for a value. It takes up room, and is no part of a reference or the start of a tag.
pub const filler = "_"

pub type Survey {
  // They're in order, and each runs to the start of the next.
  regions: List<Region>,
  pub readonly nesting: Nesting = Nesting.new(),
  // The context in an open element that has only text in it, such as <script> or <title>.
  raw: Context? = none,
  // Where a browser that runs scripts ends the open <noscript>, having read no tags in it.
  noscript_end: Size? = none,
}

type Region { start: Size, context: Context }

pub fn Survey.of(text: Str) -> Survey {
  // With the filler, a comment that's still open at the end has that offset inside it.
  source = text + filler
  var found = Survey { regions: [Region { start: 0, context: :text(:ordinary) }] }
  var tokens = html.tokenizer(source), start = tokens.position
  while tokens.next() is some(token) {
    start = markup.token_start(source, start, tokens.position)
    if not found.is_sure_of(token, source, start, tokens.position) {
      found.add(start + 1, :unsure)
      return found
    }

    found.add_token(token, source, start, tokens.position)
    start = tokens.position
  }

  if start < source.size {
    found.add(markup.token_start(source, start, source.size) + 1, :tag)
  }

  found
}

pub fn Survey.context_at(self, offset: Size) -> Context {
  @regions[@regions.partition_point(region => region.start <= offset) - 1].context
}

fn Survey.add(edit self, start: Size, context: Context) { @regions.push(Region { start, context }) }

// The context that the next token starts in.
fn Survey.current(self) -> Context {
  around = @nesting.context()
  if around is :text(_) { @raw else around } else { around }
}

// Whether every browser finds the token at start..end, and the same tags right after it. Only a
// <noscript>, CDATA and raw text are read by what's open around them.
fn Survey.is_sure_of(self, token: html.Token, source: Str, start: Size, end: Size) -> Bool {
  written = source[start..end]
  match token {
    _ if @noscript_end is some(at) and at < end => is_noscript_end(token, start, at)
    :start(tag) if raw_context(tag.name) is not none => @is_sure_of_raw_text(tag, source, end)
    _ if @raw is none and written.starts_with("<![CDATA[") => @is_sure_of_cdata(token, written)
    else => true
  }
}

// A browser that runs scripts ends a <noscript> at `noscript_end`, whatever comes before. Others
// only end it there too if the token that reaches that byte is an end tag which starts at it.
fn is_noscript_end(token: html.Token, start: Size, noscript_end: Size) -> Bool {
  token is :end(_) and start == noscript_end
}

// A tag such as <script> or <title>, which ends at `end`, starts raw text only if it's HTML.
fn Survey.is_sure_of_raw_text(self, tag: html.Tag, source: Str, end: Size) -> Bool {
  tokenized: TagReading = if tag.foreign { :foreign } else { :html }
  if @nesting.tag_reading(tag.name) == tokenized { return true }

  // With no < before its end tag, it makes no difference whether the text is raw.
  size = source[end..].find('<') else return true
  tag.name != "plaintext" and scan.is_end_tag(source, end + size, tag.name)
}

// A section ends at ]]>, and a comment at the first >, which may be the same place.
fn Survey.is_sure_of_cdata(self, token: html.Token, written: Str) -> Bool {
  tokenized: CdataReading = if token is :text(_) { :section } else { :comment }
  @nesting.cdata_reading() == tokenized or written.ends_with("]]>") and written.count(">") == 1
}

// The context in an HTML element whose text is raw, so that only its own end tag is a tag.
fn raw_context(tag_name: Str) -> Context? {
  match tag_name {
    "title" => :text(:title)
    "textarea" => :text(:textarea)
    "xmp" | "plaintext" => :verbatim
    else => if markup.shows_content(tag_name) { none } else { :code }
  }
}

fn Survey.add_token(edit self, token: html.Token, source: Str, start: Size, end: Size) {
  match token {
    :start(tag) => {
      @add(start + 1, :tag)
      if @current() is :text(_) { @add_attributes(tag, source[..end], start) }
      if @nesting.tag_reading(tag.name) is :html | :unsure {
        @raw = raw_context(tag.name)
        if tag.name == "noscript" and @noscript_end is none {
          @noscript_end = scan.raw_text_end(source, end, tag.name)
        }
      }

      @nesting.start(tag)
    }
    :end(name) => {
      @add(start + 1, :tag)
      @raw = none
      if @noscript_end == start { @noscript_end = none }
      @nesting.end(name)
    }
    :comment(_) => @add(start + 1, :comment)
    :text(_) => {
      reads_markup = @raw is none and @current() is :text(_)
      if reads_markup and source[start..end].starts_with("<![CDATA[") { @add(start + 1, :verbatim) }
    }
  }

  @add(end, @current())
}

const ends_tag_name = ascii_set(" \t\n\u{c}\r/>")

// `tag.attributes` doesn't say where they are, and leaves out repeats.
fn Survey.add_attributes(edit self, tag: html.Tag, source: Str, start: Size) {
  plain: Context = if @noscript_end is none { :attribute } else { :noscript_attribute }
  var at = start + (source[start..].find_in(ends_tag_name) else panic("a tag ends in >"))
  loop {
    at = source.bytes.skip(at, ends_tag_name)
    if at == source.size { return }

    (found, end) = scan.attribute(source, at)
    if found.name_end < found.value_start and source[found.value_start - 1] is '"' | '\'' {
      name = source[found.name_start..found.name_end].lower_ascii()
      is_code = attribute.holds_code(tag.name, name, source[found.value_start..found.value_end])
      @add(found.value_start, if is_code { :code_attribute } else { plain })
      @add(end, :tag)
    }

    at = end
  }
}
