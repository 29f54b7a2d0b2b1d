// Tells the attributes that hold code from those that only hold text.
import html
import html/scan

// The encoding of an <annotation-xml> decides whether the tags in it are read as HTML or as MathML.
pub fn holds_code(tag_name: Str, name: Str, value: Str) -> Bool {
  name.starts_with("on")
    or name is "style" | "srcdoc"
    or tag_name == "annotation-xml" and name == "encoding"
    or name is "href" | "xlink:href" | "src" | "action" | "formaction" and is_script_address(value)
}

const controls_and_space = ascii_set_where(byte => byte <= ' ')

// A browser skips the spaces and control characters that start an address, and the tabs and line
// endings anywhere in it.
fn is_script_address(written: Str) -> Bool {
  address = html.unescape_attribute(scan.normalize_text(written))
  (scheme, some(_)) =
    address[address.bytes.skip(0, controls_and_space)..].cut(':') else return false
  scheme.split_in(ascii_set("\t\n\r")).list().join("").equals_no_case_ascii("javascript")
}
