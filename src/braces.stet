// Cuts a template at its braces. Nothing here knows about markup.

pub type Part =
  | fixed(Text)        // The template's own text, in which {{ and }} have become single braces.
  | pronoun(Text)      // {pronoun:le}
  | protected(Text)    // {protected:Le Monde}
  | placeholder(Text)  // {nom}

// `position` is where the part starts in the template, in characters from 1.
pub data Located { part: Part, position: Int }

// `position` is that of the brace that starts the fault, in characters from 1.
pub data TemplateError { fault: Fault, position: Int }

pub table Fault       | message: Str {
  unclosed_brace      | "this \{ isn't closed, and a literal one is written \{\{"
  stray_brace         | "this } closes nothing, and a literal one is written }}"
  bad_name            | "a name is one or more ASCII letters, digits and _"
  unknown_mark        | "words can only be marked as pronoun or protected"
  no_words            | "there are no words after the colon"
  in_tag              | "a tag only takes placeholders, in the quoted values of a start tag that's finished"
  in_code_attribute   | "this attribute holds code"
  in_comment          | "this is in a comment"
  in_code             | "this is in a script, a style sheet or a frame's fallback"
  in_verbatim_text    | "nothing can be escaped in <xmp>, <plaintext> or CDATA"
  completes_tag       | "this could be part of a tag, and a literal < is written &lt;"
  completes_reference | "this could be part of a reference, and a literal & is written &amp;"
  after_broken_markup | "the markup before this is broken, so a browser could take this for code or a tag"
}

pub TemplateError is Shown {
  fn text(self) -> Text { "character {@position}: {@fault.message}" }
}

// The parts cover the whole template. If a brace is at fault, all that follows is fixed text.
pub data Cutting { parts: List<Located> = [], error: TemplateError? = none }

const any_brace = ascii_set("\{}")
const name_bytes = ascii_set_where(byte => byte.is_letter() or byte.is_digit() or byte == '_')

pub fn cut(template: Str) -> Cutting {
  var cutting = Cutting {}, rest = template, position = 1
  while not rest.is_empty() {
    (part, size) = first_part(rest) catch fault {
      cutting.error = TemplateError { fault, position }
      (Part.fixed(rest), rest.size)
    }

    cutting.parts.push(Located { part, position })
    position += rest[..size].char_count()
    rest = rest[size..]
  }

  cutting
}

// Returns the part that `text` starts with, and how many bytes spell it.
fn first_part(text: Str) -> (Part, Size) fails Fault {
  (fixed, size) = fixed_text(text)
  if size > 0 { return (:fixed(fixed), size) }
  if text.starts_with("}") { fail :stray_brace }

  rest = text[1..]
  end = rest.find_in(any_brace) else fail :unclosed_brace
  if rest[end] == '{' { fail :unclosed_brace }
  (part_in_braces(rest[..end]), end + 2)
}

// Reads up to the first brace that isn't doubled. That makes one part, since pieces would meet
// between two.
fn fixed_text(text: Str) -> (Text, Size) {
  var fixed = "", rest = text
  loop {
    end = rest.find_in(any_brace) else rest.size
    fixed.add(rest[..end])
    rest = rest[end..]
    if not (rest.starts_with("\{\{") or rest.starts_with("}}")) { break }
    fixed.add(rest[..1])
    rest = rest[2..]
  }

  (fixed, text.size - rest.size)
}

fn part_in_braces(inside: Str) -> Part fails Fault {
  match inside.cut(':') {
    (name, none) if is_name(name) => :placeholder(name)
    (_, none) => fail :bad_name
    ("pronoun" | "protected", some("")) => fail :no_words
    ("pronoun", some(words)) => :pronoun(words)
    ("protected", some(words)) => :protected(words)
    else => fail :unknown_mark
  }
}

fn is_name(text: Str) -> Bool {
  not text.is_empty() and text.bytes.all(byte => name_bytes.has(byte))
}
