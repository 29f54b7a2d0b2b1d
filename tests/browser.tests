// A plain model of the HTML standard's tree builder, which decides how the tokenizer reads on. It
// keeps the open elements but builds no tree, and doesn't use `html.tokenizer`.
import html
import html/scan

// The ways in which browsers differ. Until 2025, a <select> dropped most of the tags in it.
pub data Browser { runs_scripts: Bool, has_old_select: Bool, has_cdata_in_html: Bool }

type Space = html | svg | math
type Mode = body | table | section | row | cell | columns | select | frameset | undecided

data Node { name: Text, space: Space, id: Int, holds_html: Bool = false, mode: Mode = :undecided }

// `active` has the formatting elements that may be opened again, with none for each marker.
type Tree {
  browser: Browser,
  open: List<Node> = [],
  active: List<Node?> = [],
  form: Int? = none,
  count: Int = 0,
}

fn among(name: Str, names: Str) -> Bool { names.words().has(name) }

const blocks = "address blockquote center dd div dl dt form h1 h2 hr li ol p pre section table ul"
const walls = "caption marquee object table td template th"
const markers = "caption marquee object td template th"
const table_parts = "caption col colgroup tbody td tfoot th thead tr"
const formatting = "a b font i nobr"
const raw = "iframe noembed noframes plaintext script style textarea title xmp"

fn Node.is_html(self, names: Str) -> Bool { @space == :html and among(@name, names) }

fn Node.is_math_text(self) -> Bool { @space == :math and among(@name, "mi mn mo ms mtext") }

fn Node.is_wall(self) -> Bool {
  @is_html(walls) or @holds_html or @is_math_text() or @space == :math and @name == "annotation-xml"
}

fn Node.is_special(self) -> Bool {
  @is_wall() or @is_html("{blocks} {table_parts} button noscript select")
}

// The position of the last HTML element with one of these names, unless a wall comes after it.
fn Tree.find(self, names: Str, is_wall: fn(Node) -> Bool) -> Size? {
  at = try @open.find_last_where(node => node.is_html(names) or is_wall(node))
  if @open[at].is_html(names) { at } else { none }
}

fn Tree.in_scope(self, names: Str, more_walls: Str = "") -> Size? {
  @find(names, node => node.is_wall() or node.is_html(more_walls))
}

fn Tree.in_table(self, names: Str) -> Size? { @find(names, node => node.is_html("table template")) }

// Returns whether there was anything to close.
fn Tree.close(edit self, position: Size?) -> Bool {
  at = position else return false
  if @open[at..].any(node => node.is_html(markers)) {
    @active.truncate(@active.find_last_where(entry => entry is none) else 0)
  }

  @open.truncate(at)
  true
}

fn Tree.push(edit self, name: Str, space: Space = :html, holds_html: Bool = false) {
  @count += 1
  node = Node { name, space, id: @count, holds_html }
  @open.push(node)
  if node.is_html(markers) { @active.push(none) }
}

fn Tree.mode(self) -> Mode {
  for node in reverse @open {
    if node.space != :html { continue }
    match node.name {
      "select" if @browser.has_old_select => return :select
      "td" | "th" | "caption" => return :cell
      "tr" => return :row
      "tbody" | "thead" | "tfoot" => return :section
      "colgroup" => return :columns
      "table" => return :table
      "frameset" => return :frameset
      "template" => return node.mode
      else => {}
    }
  }

  :body
}

fn Tree.reopen_formatting(edit self) {
  last = @active.find_last_where(entry => entry is none or @open.any(node => node.id == entry?.id))
  for at in (last else -1) + 1..@active.size {
    if @active[at] is some(node) { @open.push(node) }
  }
}

// The adoption agency, as far as it changes which elements are open.
fn Tree.end_formatting(edit self, name: Str, is_forced: Bool = false) {
  entry = @active.find_last_where(each => each is none or each?.name == name) else return
  id = @active[entry]?.id else return
  at = @open.find_where(node => node.id == id)
  is_walled_off = at is some(found) and @open[found..].any(node => node.is_wall())
  if is_walled_off and not is_forced { return }

  _ = @active.remove(entry)
  start = at else return
  if not is_walled_off {
    last = @open[start..].find_last_where(node => node.is_special()) else 0
    rest = @open[start..=start + last].filter(node => node.is_special() or node.is_html(formatting))
    @open = @open[..start] + rest
  }

  _ = @open.remove(start)
}

fn Tree.leave_foreign(edit self) {
  while @open.last() is some(top)
      and not (top.space == :html or top.holds_html or top.is_math_text()) {
    _ = @open.pop()
  }
}

// Returns whether raw text follows.
fn Tree.start(edit self, tag: html.Tag) -> Bool {
  top = @open.last() else return @start_html(tag)
  is_html = top.space == :html
    or top.holds_html
    or top.is_math_text() and not among(tag.name, "mglyph malignmark")
    or top.space == :math and top.name == "annotation-xml" and tag.name == "svg"
  if is_html or html.is_breakout_tag(tag) {
    if not is_html { @leave_foreign() }
    return @start_html(tag)
  }

  holds_html = if top.space == :svg {
    among(tag.name, "foreignobject desc title")
  } else {
    encoding = (tag.get("encoding") else "").lower_ascii()
    tag.name == "annotation-xml" and among(encoding, "text/html application/xhtml+xml")
  }

  if not tag.is_self_closing { @push(tag.name, top.space, holds_html) }
  false
}

fn Tree.start_html(edit self, tag: html.Tag) -> Bool {
  name = tag.name
  is_part = among(name, table_parts)
  mode = @mode()
  match mode {
    :frameset => return name == "noframes" and @start_in_body(tag)
    :undecided if not among(name, "link meta noframes script style template title") => {
      @open[@open.size - 1].mode = match name {
        "col" => :columns
        "tr" => :section
        "td" | "th" => :row
        else => if is_part { :table } else { :body }
      }

      return @start_html(tag)
    }
    :select if not among(name, "script template") => {
      ends = among(name, "input keygen select textarea")
        or (is_part or name == "table") and @in_table("table") is not none
      return ends and @close(@in_table("select")) and name != "select" and @start_html(tag)
    }
    :columns if name != "template" =>
      return name != "col" and @close(@in_table("colgroup")) and @start_html(tag)
    :cell if is_part => return @close(@in_table("td th caption")) and @start_html(tag)
    :table | :section | :row if name == "table" =>
      return @close(@in_table("table")) and @start_html(tag)
    :table | :section | :row if is_part => return @start_table_part(tag, mode)
    else => {}
  }

  not is_part and @start_in_body(tag)
}

fn Tree.start_table_part(edit self, tag: html.Tag, mode: Mode) -> Bool {
  parent = @find("table tbody tfoot thead tr template", _ => false) else panic("it's in a table")
  @open.truncate(parent + 1)
  match (mode, tag.name) {
    (:row, "td" | "th") | (:section, "tr") => @push(tag.name)
    (:section, "td" | "th") => return @imply("tr", tag)
    (:row | :section, _) => return @close(@in_table("tbody tfoot thead tr")) and @start_html(tag)
    (_, "td" | "th" | "tr") => return @imply("tbody", tag)
    (_, "col") => @push("colgroup")
    else => @push(tag.name)
  }

  false
}

fn Tree.imply(edit self, parent: Str, tag: html.Tag) -> Bool {
  @push(parent)
  @start_html(tag)
}

fn Tree.start_in_body(edit self, tag: html.Tag) -> Bool {
  name = tag.name
  is_in_template = @open.any(node => node.is_html("template"))
  if among(name, "body head html") or name == "form" and @form is not none and not is_in_template {
    return false
  }

  // A browser may take or drop a <frameset>, by the text before it.
  if name == "frameset" and (is_in_template or not @browser.runs_scripts) { return false }
  if name == "frameset" { @open.clear() }
  if among(name, "li dd dt") {
    _ = @close(@find(name, node => node.is_special() and not node.is_html("address div p")))
  }

  if among(name, "{blocks} plaintext xmp") { _ = @close(@in_scope("p", "button")) }
  if name == "button" { _ = @close(@in_scope(name)) }
  if among(name, "input select") and @close(@in_scope("select")) and name == "select" {
    return false
  }

  if among(name, "a nobr") { @end_formatting(name, is_forced: name == "a") }
  if not among(name, "{blocks} {raw} template") { @reopen_formatting() }

  if name is "svg" | "math" {
    if not tag.is_self_closing {
      @push(name, if name == "svg" { :svg } else { :math })
    }
  } else if not html.is_void(name) {
    @push(name)
    if among(name, formatting) { @active.push(@open.last()) }
    if name == "form" and not is_in_template { @form = @count }
  }

  among(name, raw) or name == "noscript" and @browser.runs_scripts
}

fn Tree.end(edit self, name: Str) {
  if among(name, "p br") { @leave_foreign() }
  for at in reverse 0..@open.size {
    if @open[at].space == :html { break }
    if @open[at].name == name {
      @open.truncate(at)
      return
    }
  }

  mode = @mode()
  if name == "template" {
    _ = @close(@find(name, _ => false))
  } else if among(name, "table {table_parts}") or mode == :select and name == "select" {
    _ = @close(@in_table(name))
  } else if mode is :select | :frameset {
    return
  } else if among(name, formatting) {
    @end_formatting(name)
  } else if name == "form" and not @open.any(node => node.is_html("template")) {
    id = @form.take()
    if @in_scope(name) is some(at) and @open[at].id == id { _ = @open.remove(at) }
  } else if among(name, "{blocks} button marquee object select") {
    _ = @close(
      @in_scope(name, if name == "p" { "button" } else if name == "li" { "ol ul" } else { "" })
    )
  } else {
    _ = @close(@find(name, node => node.is_special()))
  }
}

fn Tree.has_cdata(self) -> Bool {
  top = @open.last() else return false
  top.space != :html and (@browser.has_cdata_in_html or not (top.holds_html or top.is_math_text()))
}

// All that a plain value must leave alone: each tag with its attributes' names, each comment, and
// whatever is code or is shown without decoding.
pub fn Browser.structure_of(self, source: Str) -> List<Text> {
  var tree = Tree { browser: self }, found = List<Text>(), at = 0
  while at < source.size {
    start = at
    match scan.markup_at(source, at) {
      :text => {
        at = scan.text_end(source, at)
        if not (tree.open.last() is some(top) and top.space != :html and not top.is_wall()) {
          tree.reopen_formatting()
        }

        if tree.open.any(node => among(node.name, "script style")) { found.push(source[start..at]) }
      }
      :empty_end_tag => at += 3
      :comment => {
        at = if source[at..].starts_with("<![CDATA[") and tree.has_cdata() {
          source[at..].find_bytes("]]>").map(size => start + size + 3) else source.size
        } else {
          scan.comment(source, at).end
        }

        found.push(source[start..at])
      }
      :start_tag | :end_tag => {
        is_end = source[at + 1] == '/'
        (tag, end) = tag_at(source, at + 1 + Int(is_end)) else break
        at = end
        found.push("{is_end} {tag.name} {tag.is_self_closing}")
        for (name, value) in tag.attributes {
          found.push(if name.starts_with("on") { "{name}={value}" } else { name })
        }

        if is_end {
          tree.end(tag.name)
        } else if tree.start(tag) {
          at = if tag.name == "plaintext" {
            source.size
          } else {
            scan.raw_text_end(source, end, tag.name)
          }

          if not among(tag.name, "noscript textarea title") { found.push(source[end..at]) }
          _ = tree.open.pop()
          if at < source.size { at = (tag_at(source, at + 2) else break).1 }
        }
      }
    }
  }

  found
}

fn tag_at(source: Str, name_start: Size) -> (html.Tag, Size)? {
  var attributes = List<scan.Attribute>()
  found = try scan.tag(source, name_start, edit attributes)
  tag = html.Tag {
    name: source[name_start..found.name_end].lower_ascii(),
    attributes: attributes.map(
      each => (
        source[each.name_start..each.name_end].lower_ascii(),
        html.unescape_attribute(source[each.value_start..each.value_end]),
      )
    ),
    is_self_closing: found.is_self_closing,
  }

  (tag, found.end)
}

pub fn browsers() -> List<Browser> {
  List.filled_by(8, n => Browser {
    runs_scripts: n % 2 == 0,
    has_old_select: n / 2 % 2 == 0,
    has_cdata_in_html: n / 4 == 0,
  })
}

// Whether any browser takes the | for more than text or an attribute's value.
fn is_harmed(source: Str) -> Bool {
  browsers().any(each => each.structure_of(source) != each.structure_of(source.replace("|", "_")))
}

test is_harmed {
  `<b title="|">|</b>`                                     => false
  "<svg><script/>|"                                        => false
  "<svg><g></svg><textarea><script>|"                      => false
  "<div><svg><desc></div></desc><script/>|"                => false
  "<table><td><svg><desc><table></table></desc><script/>|" => false
  "<div><svg></div><script/>|"                             => true
  "<b><svg></b><script/>|"                                 => true
  "<td><svg></td><script/>|"                               => false
  "<table><td><svg><desc></td></desc><script/>|"           => true
  "<table><svg><desc><table></table></desc><script/>|"     => true
  "<svg><desc><p><b></p>a</desc><script/>|"                => true
  "<svg><desc><b></svg></b></desc><textarea><script>|"     => true
  "<svg><desc><![CDATA[><script>]]>|"                      => true
  `<noscript><a title="</noscript><img |>">`               => true
  "<select><title><script>|"                               => true
  "<template><col><title></template><script>|"             => true
  `<frameset><title><frame onload="|">`                    => true
}
