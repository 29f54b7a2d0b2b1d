// Reads a template once, and turns it into pieces for each set of values.
import ./braces { Part, TemplateError }

pub type Template { parts: List<Part> }

// Reads a template in which nothing is markup, and nothing will be escaped.
pub fn Template.plain_text(text: Str) -> Template fails TemplateError {
  cutting = braces.cut(text)
  if cutting.error is some(error) { fail error }
  Template { parts: cutting.parts.map(located => located.part) }
}

// The names of its placeholders, each once, in order of first use.
pub fn Template.names(self) -> List<Text> {
  var names = Set<Text>()
  for part in @parts {
    if part is :placeholder(name) { names.add(name) }
  }

  names.keys()
}
