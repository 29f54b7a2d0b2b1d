// What a template is made of, once it has been read.
import ./context { Enclosure }
import ./piece { Piece }

// The template's own text is HTML, whichever kind of template it came from.
pub type Segment = own(Piece) | slot(Slot)

// A placeholder that was accepted.
pub data Slot { name: Text, setting: Setting }

// Where a slot stands, which decides how a value is written there and whether it may be markup.
pub type Setting = html_text(Enclosure) | attribute | plain_text
