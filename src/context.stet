// What a browser would make of text that's inserted at some place in HTML.

pub type Context =
  | text(Enclosure)     // Visible text.
  | attribute           // The quoted value of an attribute that isn't code.
  | noscript_attribute  // The same in a <noscript>, which a </noscript> there would end.
  | code_attribute
  | tag  // Anywhere else in a tag, or anywhere in one that never ends.
  | comment
  | code          // A script, a style sheet or a frame's fallback.
  | foreign_code  // The same in SVG or MathML, where tags are still tags.
  | verbatim      // Visible text in which references aren't understood.
  | unsure        // Browsers may not find the same tags as the tokenizer, from here on.

// An element that changes how the markup in it is read. SVG and MathML are foreign. After broken
// markup, it may be unknown whether they're still open.
pub table Enclosure | start_tag: Str | depth: Int {
  ordinary          | ""             | 0
  title             | "<title>"      | 0
  textarea          | "<textarea>"   | 0
  svg               | "<svg>"        | 1
  math              | "<math>"       | 1
  html_in_foreign   | "<svg><desc>"  | 2
  unknown           | "<svg></div>"  | 1
}
