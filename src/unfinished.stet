// Finds a tag or a character reference that the text after it could finish.

// Whether more text could make a character reference of the end of this one.
pub fn ends_in_open_reference(text: Str) -> Bool {
  text.cut_last('&').1 is some(rest) and could_start_name(rest.trim_prefix("#"))
}

// Whether more text could make a tag of the end of this one, where a tag could start. That may be
// a numbered tag, or the end tag of a <title>, a <textarea> or a <noscript>.
pub fn ends_in_open_tag(text: Str) -> Bool {
  rest = text.cut_last('<').1 else return false
  if rest.strip_prefix("/") is some(name) { return could_start_name(name.trim_suffix("/")) }
  rest.trim_suffix("/").bytes.all(byte => byte.is_digit())
}

// The names that matter here have only ASCII letters and digits.
fn could_start_name(text: Str) -> Bool {
  text.bytes.all(byte => byte.is_letter() or byte.is_digit())
}
