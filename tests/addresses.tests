// Spells addresses in every way that a browser reads alike, by the HTML and URL standards. Each is
// built from a known scheme, so nothing here has to parse one.
import elision { Template, TemplateError }
import random
import unicode
import ./generators { pick }

const address_names: List<Text> = ["href", "xlink:href", "src", "action", "formaction"]
const other_names: List<Text> = ["title", "alt", "data-href", "hreflang"]

// A browser drops the first kind anywhere in an address, and the second at its start.
const dropped: List<Text> = ["\t", "\n", "\r", "\r\n", "&Tab;", "&NewLine;", "&#13;", "&#x9;"]
const dropped_at_start: List<Text> = [" ", "\u{1}", "\u{c}", "\u{1f}", "&#32;", "&#1;"]

// It drops none of these, so they spoil the scheme wherever they come before its colon.
const kept: List<Text> = ["/", "x", "#", "\u{a0}", "\u{ad}", "\u{0}", "&#0;", "&amp;", "&amp;#9;"]

fn disguised(edit rng: random.Rng, text: Str) -> Text {
  var spelled = ""
  for _ in 0..rng.below(3) { spelled.add(pick(edit rng, dropped + dropped_at_start)) }
  for char in text.chars {
    cased = if rng.below(2) == 0 { unicode.upper_char(char) } else { char }
    spelled.add(match rng.below(8) {
      0 => "&#{Int(cased)};"
      1 => "&#x{Int(cased).hex(4)};"
      2 => "&#{Int(cased)}\n"
      3 if char == ':' => "&colon;"
      else => "{cased}"
    })

    if rng.below(6) == 0 { spelled.add(pick(edit rng, dropped)) }
  }

  spelled
}

test "a placeholder is refused in just the addresses that a browser runs as a script" (seed: u32) {
  var rng = random.new(seed)
  for _ in 0..200 {
    (is_address, is_script) = (rng.below(4) > 0, rng.below(2) == 0)
    name = pick(edit rng, if is_address { address_names } else { other_names })
    var address = disguised(edit rng, "javascript:")
    if not is_script {
      cut = rng.below("javascript:".size)
      address = disguised(edit rng, "javascript:"[..cut])
        + pick(edit rng, kept)
        + disguised(edit rng, "javascript:"[cut..])
    }

    quote = pick(edit rng, ["\"", "'"])
    before = pick(edit rng, ["<a ", "<svg><a ", "<iframe id=a ", "<a href=/ "])
      + pick(edit rng, [name, name.upper_ascii()])
      + "{pick(edit rng, ["=", " = "])}{quote}{address}go("
    text = "{before}\{x}){quote}>"
    if is_address and is_script {
      expect Template.html(text) fails TemplateError {
        fault: :in_code_attribute,
        position: before.char_count() + 1,
      }
    } else {
      expect Template.html(text) succeeds
    }
  }
}
