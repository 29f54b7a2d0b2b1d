// Follows the open elements that decide how a browser reads the next tag. The tokenizer can only
// guess at those, since it builds no tree.
//
// This doesn't repair broken markup as a browser does. Wherever a repair could matter, it's lost
// for the rest of the text, and answers that it isn't sure.
import html
import ./context { Context }
import ./markup

// `open` has every element in SVG or MathML, but elsewhere only <select>, <template> and
// <noscript>. The counts say how many of them have each name.
pub type Nesting {
  open: List<Element> = [],
  html_counts: Map<Text, Int> = Map(),
  foreign_counts: Map<Text, Int> = Map(),
  table: TablePlace = :in_flow,
  is_lost: Bool = false,
}

// What a browser makes of a start tag. SVG and MathML are foreign.
pub type TagReading =
  | html
  | foreign
  | unsure  // It may be either, or be ignored.

// What a browser takes <![CDATA[ to start.
pub type CdataReading = section | comment | unsure

type Space = html | svg | math

type Element {
  name: Text = "",
  space: Space = :html,
  // Whether it's an SVG or MathML element whose children are HTML.
  holds_html: Bool = false,
  context: Context = :text(:ordinary),
  drops: Dropped = :nothing,
  outer_table: TablePlace = :in_flow,
}

// The start tags that a browser may ignore in an element. An older one does that in a <select>, and
// every one does in a <template> that starts with a <col>.
type Dropped = nothing | all_but_scripts | all

// Where the HTML around any SVG or MathML is in its tables. In the last two, a new <table> doesn't
// nest, and so its tags would close the SVG or MathML. `pop` relies on their order.
type TablePlace =
  | new_template  // No tag of a table has come in this <template>.
  | in_flow       // In a cell or a caption, or in no table.
  | between_cells
  | bare_rows  // This <template> has parts of a table with no <table>.

const outside = Element {}

pub fn Nesting.new() -> Nesting { Nesting {} }

fn Nesting.top(self) -> read Element { @open.last() else outside }

fn Element.is_in_foreign(self) -> Bool { @context != :text(:ordinary) }

fn Nesting.has_open_html(self, name: Str) -> Bool { (@html_counts.get(name) else 0) > 0 }

fn Nesting.has_open_foreign(self, name: Str) -> Bool { (@foreign_counts.get(name) else 0) > 0 }

fn Nesting.add_to_count(edit self, element: Element, change: Int) {
  edit counts = if element.space == :html { @html_counts } else { @foreign_counts }
  counts.get_or_insert(element.name, 0) += change
}

pub fn Nesting.depth(self) -> Size { @open.size }

// The context of text that comes next, unless it's raw text.
pub fn Nesting.context(self) -> Context {
  if @is_lost and @top().context is :text(_) { :text(:unknown) } else { @top().context }
}

pub fn Nesting.tag_reading(self, name: Str) -> TagReading {
  top = @top()
  is_kept = match top.drops {
    :nothing => true
    :all_but_scripts => name == "script" and top.takes_as_html(name)
    :all => false
  }

  if @is_lost or not is_kept { return :unsure }
  if top.takes_as_html(name) { :html } else { :foreign }
}

// Browsers disagree about CDATA in the HTML that SVG or MathML holds.
pub fn Nesting.cdata_reading(self) -> CdataReading {
  top = @top()
  if @is_lost { return :unsure }
  if not top.is_in_foreign() { return :comment }
  if top.space == :html or top.holds_html or top.drops != :nothing { :unsure } else { :section }
}

fn Element.takes_as_html(self, child: Str) -> Bool {
  if @space == :math and @name == "annotation-xml" { return @holds_html or child == "svg" }
  @space == :html or @holds_html and not (@space == :math and is_math_glyph(child))
}

fn is_math_glyph(name: Str) -> Bool { name is "mglyph" | "malignmark" }

pub fn Nesting.start(edit self, tag: html.Tag) {
  if @is_lost or @needs_repair(tag) {
    @is_lost = true
    return
  }

  space: Space = match tag.name {
    _ if not @top().takes_as_html(tag.name) => @top().space
    "svg" => :svg
    "math" => :math
    else => :html
  }

  if space != :html {
    if not tag.is_self_closing { @push(tag, space) }
  } else if @top().is_in_foreign() or is_followed_in_html(tag.name) {
    if not html.is_void(tag.name) { @push(tag, space) }
  } else if is_table_tag(tag.name) {
    if tag.name == "col" and @table == :new_template { @open[@open.size - 1].drops = :all }
    @table = table_after(@table, tag.name, is_end: false)
  }
}

fn is_followed_in_html(name: Str) -> Bool { name is "select" | "template" | "noscript" }

// Whether this start tag could leave a browser with other elements open than those in `open`, even
// if each is then closed in order.
fn Nesting.needs_repair(self, tag: html.Tag) -> Bool {
  top = @top()

  // A <noscript> ends at the first </noscript> if scripts are on.
  if tag.name == "frameset" or tag.name == "noscript" and @has_open_html("noscript") { return true }
  if not top.is_in_foreign() { return false }

  // A browser that dropped the <svg> would act on these.
  if top.drops != :nothing and (ends_dropping(tag.name) or is_table_tag(tag.name)) { return true }
  if not top.takes_as_html(tag.name) { return html.is_breakout_tag(tag) }

  match tag.name {
    "svg" | "math" => not fits_in_table(top.name, tag.name)
    "form" if @has_open_html("form") => true
    "table" if @table is :between_cells | :bare_rows => true

    // A tag such as <div> may close this element early. Then its end tag would close a foreign one
    // of the same name, and a glyph would be MathML.
    else => @has_open_foreign(tag.name)
      or is_math_glyph(tag.name)
      or not fits_in_table(top.name, tag.name)
  }
}

fn ends_dropping(name: Str) -> Bool {
  name is "input" | "keygen" | "select" | "template" | "textarea"
}

fn is_table_tag(name: Str) -> Bool {
  name is "table" | "caption" | "colgroup" | "col" | "thead" | "tbody" | "tfoot" | "tr" | "td"
    | "th"
}

// Whether a table is built as it's written, if either element is part of one.
fn fits_in_table(parent: Str, child: Str) -> Bool {
  if child is "script" | "template" { return true }
  match parent {
    "table" => child is "caption" | "colgroup" | "col" | "thead" | "tbody" | "tfoot" | "tr"
    "colgroup" => child == "col"
    "thead" | "tbody" | "tfoot" => child == "tr"
    "tr" => child is "td" | "th"
    else => child == "table" or not is_table_tag(child)
  }
}

table table_after(place: TablePlace, name: Str, is_end: Bool) -> TablePlace {
  :new_template               | _                         | true  => :new_template
  :new_template               | "table"                   | false => :between_cells
  :new_template or :bare_rows | _                         | _     => :bare_rows
  _                           | "td" or "th" or "caption" | false => :in_flow
  _                           | "table"                   | true  => :in_flow
  _                           | _                         | _     => :between_cells
}

fn Nesting.push(edit self, tag: html.Tag, space: Space) {
  is_html = space == :html
  var element = Element {
    ..@top(),
    name: tag.name,
    space,
    holds_html: holds_html(tag, space),
    outer_table: @table,
  }

  if is_html and tag.name == "template" {
    element.drops = :nothing
    @table = :new_template
  } else if is_html and tag.name == "select" and element.drops == :nothing {
    element.drops = :all_but_scripts
  } else if not is_html and element.context is :text(_) {
    // In SVG a script can have elements in it, and all of their text is still code.
    element.context = match space {
      _ if not markup.shows_content(tag.name) => :foreign_code
      _ if element.holds_html => :text(:html_in_foreign)
      :svg => :text(:svg)
      else => :text(:math)
    }
  }

  @add_to_count(element, 1)
  @open.push(element)
}

// `html.is_integration_tag` doesn't tell SVG's names from MathML's.
fn holds_html(tag: html.Tag, space: Space) -> Bool {
  match (space, tag.name) {
    (:svg, "foreignobject" | "desc" | "title") => true
    (:math, "mi" | "mo" | "mn" | "ms" | "mtext") => true
    (:math, "annotation-xml") => tag.get("encoding") is some(encoding)
      and encoding.lower_ascii() is "text/html" | "application/xhtml+xml"
    else => false
  }
}

pub fn Nesting.end(edit self, name: Str) {
  if @is_lost { return }
  if not @top().is_in_foreign() {
    if is_table_tag(name) { @table = table_after(@table, name, is_end: true) }
    if @open.is_empty() or not is_followed_in_html(name) { return }
  }

  // A foreign element's end tag also closes the foreign elements that were left open in it.
  at = @open.find_last_where(element => element.name == name or element.space == :html) else 0
  if @open[at].name != name or @open[at].space == :html and at < @open.size - 1 {
    @is_lost = true
    return
  }

  while @open.size > at { @pop() }
}

fn Nesting.pop(edit self) {
  element = @open.pop() else panic("an element is open")
  @add_to_count(element, -1)

  // A browser may or may not have acted on a table's tags in a <select> or a <noscript>, so the
  // less safe place is kept. Those in a <template> change nothing outside it.
  if element.name == "template" or Int(element.outer_table) > Int(@table) {
    @table = element.outer_table
  }
}
