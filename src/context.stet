// What a browser would make of text that's inserted at some place in HTML.

pub type Context =
  | text(Enclosure)     // Visible text.
  | attribute           // The quoted value of an attribute that isn't code.
  | noscript_attribute  // The same in a <noscript>, which a </noscript> there would end.
  | code_attribute
  | tag  // Anywhere else in a tag, or anywhere in one that never ends.
  | comment
  | code          // A script, a style sheet or a frame's fallback.
  | foreign_code  // The same in SVG or MathML, where tags are still tags.
  | verbatim      // Visible text in which references aren't understood.
  | unsure        // Browsers may not find the same tags as the tokenizer, from here on.

// The element around some visible text, if it changes how markup there is read.
pub type Enclosure =
  | ordinary
  | title
  | textarea
  | svg
  | math
  | html_in_foreign  // The HTML that SVG or MathML holds, as in a <desc> or an <mtext>.
  | unknown          // After broken markup, SVG or MathML may or may not still be open.
