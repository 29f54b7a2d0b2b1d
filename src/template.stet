// Reads a template once, and turns it into pieces for each set of values.
import ./braces { TemplateError }
import ./escaping
import ./piece { Piece }
import ./placement
import ./plain_text
import ./segment { Segment, Setting, Slot }
import ./sounds { SoundedPiece }
import ./spelling { Sound }
import ./trusted

pub type Template { segments: List<Segment>, format: Format }
  // Its slots match its format, so `finish` undoes just what was done to each value.
  claim every segment in @segments {
    if segment is :slot(slot) { (slot.setting is :plain_text) == (@format is :plain_text) }
  }

type Format = html | plain_text

// How a value's words are treated. These match inserted, pronoun and protected pieces.
pub type Mark = ordinary | pronoun | protected

// Its text is shown just as it is, unless it's trusted markup, which goes in unescaped. With no
// sound, the spelling of its first word decides whether anything elides before it.
pub data Value {
  text: Text,
  mark: Mark = :ordinary,
  is_trusted_markup: Bool = false,
  sound: Sound? = none,
}

// It's about the first placeholder that couldn't be filled.
pub data FillError { name: Text, reason: Reason }

pub table Reason       | message: Str {
  missing              | "has no value"
  markup_in_plain_text | "can't take markup, since the template is plain text"
  markup_in_attribute  | "can't take markup, since it's in an attribute"
  markup_not_whole     | "was given markup that leaves something open, or closes what it didn't open"
}

pub FillError is Shown {
  fn text(self) -> Text { "\{{@name}} {@reason.message}" }
}

// Reads a template that's HTML. It's refused if a plain value could change a tag or land in a
// script. What a value means in an attribute isn't checked: `href="{x}"` takes any address, even a
// javascript: one.
pub fn Template.html(text: Str) -> Template fails TemplateError {
  cutting = braces.cut(text)

  // Nothing is read after a brace that's at fault, so a part that's out of place comes before it.
  segments = placement.segments_of(cutting.parts)
  if cutting.error is some(error) { fail error }
  Template { segments, format: :html }
}

// Reads a template in which nothing is markup, and nothing will be escaped.
pub fn Template.plain_text(text: Str) -> Template fails TemplateError {
  cutting = braces.cut(text)
  if cutting.error is some(error) { fail error }
  Template { segments: plain_text.segments_of(cutting.parts), format: :plain_text }
}

spec fn has_placeholder(segments: [Segment], name: Str) -> Bool {
  any segment in segments { segment is :slot(slot) and slot.name == name }
}

// The names of its placeholders, each once, in order of first use.
pub fn Template.names(self) -> List<Text> {
  claim every name: Text { result.has(name) == has_placeholder(@segments, name) }
  claim result.all_distinct(name => name)

  var names = Set<Text>()
  for at, segment in @segments {
    invariant every name: Text { names.has(name) == has_placeholder(@segments[..at], name) }

    if segment is :slot(slot) { names.add(slot.name) }
  }

  names.keys()
}

// Any plain value will do. Trusted markup has to be whole, and in an HTML template's visible text.
spec fn can_fill(segment: Segment, values: Map<Text, Value>) -> Bool {
  :slot(slot) = segment else return true
  value = values.get(slot.name) else return false
  not value.is_trusted_markup
    or slot.setting is :html_text(enclosure) and trusted.is_whole(value.text, enclosure)
}

pub spec fn is_first_unfilled(name: Str, template: Template, values: Map<Text, Value>) -> Bool {
  any i, segment in template.segments {
    segment is :slot(slot)
      and slot.name == name
      and not can_fill(segment, values)
      and every earlier in 0..i { can_fill(template.segments[earlier], values) }
  }
}

// The template's own pieces are as they were read, with no sound, and each placeholder has become
// one piece with its value's sound.
spec fn are_pieces_of(
  pieces: [SoundedPiece],
  template: Template,
  values: Map<Text, Value>,
) -> Bool {
  pieces.size == template.segments.size and every i, segment in template.segments {
    match segment {
      :own(piece) => pieces[i].piece == piece and pieces[i].sound is none
      :slot(slot) => values.get(slot.name) is some(value)
        and is_written(value, slot.setting, pieces[i].piece)
        and pieces[i].sound == value.sound
    }
  }
}

// The piece has the value's mark. Unless the value is trusted, nothing in it can start or end a
// tag, or end the attribute that it's in. Plain text has a <br> for each line ending and tab.
spec fn is_written(value: Value, setting: Setting, piece: Piece) -> Bool {
  has_mark = match value.mark {
    :ordinary => piece is :inserted(_)
    :pronoun => piece is :pronoun(_)
    :protected => piece is :protected(_)
  }

  text = piece.text()
  has_mark and match setting {
    _ if value.is_trusted_markup => text == value.text
    :html_text(_) => escaping.has_no_brackets(text)
    :attribute => escaping.has_no_brackets(text) and escaping.has_no_quotes(text)
    :plain_text => plain_text.has_only_breaks(text)
  }
}

pub fn pieces_of(template: Template, values: Map<Text, Value>) -> List<SoundedPiece>
    fails FillError {
  claim succeeds == every segment in template.segments { can_fill(segment, values) }
  claim if fails FillError(error) { is_first_unfilled(error.name, template, values) }
  claim if succeeds { are_pieces_of(result, template, values) }

  template.segments.map(segment => match segment {
    :own(piece) => SoundedPiece { piece }
    :slot(slot) => piece_for(slot, values)
  })
}

fn piece_for(slot: Slot, values: Map<Text, Value>) -> SoundedPiece fails FillError {
  value = values.get(slot.name) else fail FillError { name: slot.name, reason: :missing }
  text = html_for(value, slot.setting) catch reason { fail FillError { name: slot.name, reason } }
  piece: Piece = match value.mark {
    :ordinary => :inserted(text)
    :pronoun => :pronoun(text)
    :protected => :protected(text)
  }

  SoundedPiece { piece, sound: value.sound }
}

fn html_for(value: Value, setting: Setting) -> Text fails Reason {
  if not value.is_trusted_markup {
    return match setting {
      :html_text(_) => escaping.for_text(value.text)
      :attribute => escaping.for_attribute(value.text)
      :plain_text => plain_text.with_breaks(value.text)
    }
  }

  match setting {
    :html_text(enclosure) if trusted.is_whole(value.text, enclosure) => value.text
    :html_text(_) => fail :markup_not_whole
    :attribute => fail :markup_in_attribute
    :plain_text => fail :markup_in_plain_text
  }
}

// Turns what a template's pieces were resolved to into the template's own kind of text.
pub fn finish(template: Template, take resolved: Text) -> Text {
  match template.format {
    :html => resolved
    :plain_text => plain_text.from_html(resolved)
  }
}
