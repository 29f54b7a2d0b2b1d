// Reads a template once, and turns it into pieces for each set of values.
import unicode
import ./braces { Part, TemplateError }
import ./context { Context }
import ./escaping
import ./placement
import ./sentence { Piece }
import ./sounds { SoundedPiece }
import ./spelling { Sound }
import ./trusted

// Pieces are HTML, so a plain-text template is kept as the HTML that shows its characters.
pub type Template { segments: List<Segment>, is_plain_text: Bool }

type Segment = own(Piece) | slot(Slot)

// The context is visible text or an attribute.
type Slot { name: Text, context: Context }

// How a value's words are treated. These match inserted, pronoun and protected pieces.
pub type Mark = ordinary | pronoun | protected

// Its text is shown just as it is, unless it's trusted markup, which goes in unescaped. With no
// sound, the spelling of its first word decides whether anything elides before it.
pub data Value {
  text: Text,
  mark: Mark = :ordinary,
  is_trusted_markup: Bool = false,
  sound: Sound? = none,
}

// It's about the first placeholder that couldn't be filled.
pub data FillError { name: Text, reason: Reason }

pub table Reason       | message: Str {
  missing              | "has no value"
  markup_in_plain_text | "can't take markup, since the template is plain text"
  markup_in_attribute  | "can't take markup, since it's in an attribute"
  markup_not_whole     | "was given markup that leaves something open, or closes what it didn't open"
}

pub FillError is Shown {
  fn text(self) -> Text { "\{{@name}} {@reason.message}" }
}

// Reads a template that's HTML. It's refused unless any plain value is safe in each placeholder.
pub fn Template.html(text: Str) -> Template fails TemplateError {
  cutting = braces.cut(text)

  // Nothing is read after a brace that's at fault, so a part that's out of place comes before it.
  contexts = placement.contexts_of(cutting.parts)
  if cutting.error is some(error) { fail error }
  Template {
    segments: List.filled_by(contexts.size, at => segment_of(cutting.parts[at].part, contexts[at])),
    is_plain_text: false,
  }
}

fn segment_of(part: Part, here: Context) -> Segment {
  match part {
    :fixed(text) => :own(:fixed(text))
    :pronoun(text) => :own(:pronoun(text))
    :protected(text) => :own(:protected(text))
    :placeholder(name) => :slot(Slot { name, context: here })
  }
}

// Reads a template in which nothing is markup, and nothing will be escaped.
pub fn Template.plain_text(text: Str) -> Template fails TemplateError {
  cutting = braces.cut(text)
  if cutting.error is some(error) { fail error }

  // The spaces after a placeholder are written as its value is, and may run through several parts.
  var segments = List<Segment>(), follows_placeholder = false
  for located in cutting.parts {
    segment = segment_of(located.part, :text(:ordinary))
    :own(piece) = segment else {
      segments.push(segment)
      follows_placeholder = true
      continue
    }

    spaces = if follows_placeholder { leading_spaces(piece.text()) } else { "" }
    rest = piece.text()[spaces.size..]
    segments.push(:own(piece.with_text(escaping.for_lines(spaces) + escaping.for_text(rest))))
    follows_placeholder = rest.is_empty()
  }

  Template { segments, is_plain_text: true }
}

// They include line endings, tabs and the invisible characters that a reader skips.
fn leading_spaces(text: Str) -> Str {
  var size = 0
  for char in text.chars {
    if not (char.is_space() or unicode.is_default_ignorable(char)) { break }
    size += char.utf8_size()
  }

  text[..size]
}

spec fn has_placeholder(segments: [Segment], name: Str) -> Bool {
  any segment in segments { segment is :slot(slot) and slot.name == name }
}

// The names of its placeholders, each once, in order of first use.
pub fn Template.names(self) -> List<Text> {
  claim every name: Text { result.has(name) == has_placeholder(@segments, name) }
  claim result.all_distinct(name => name)

  var names = Set<Text>()
  for at, segment in @segments {
    invariant every name: Text { names.has(name) == has_placeholder(@segments[..at], name) }

    if segment is :slot(slot) { names.add(slot.name) }
  }

  names.keys()
}

// Any plain value will do. Trusted markup has to be whole, and in an HTML template's visible text.
spec fn can_fill(segment: Segment, template: Template, values: Map<Text, Value>) -> Bool {
  :slot(slot) = segment else return true
  value = values.get(slot.name) else return false
  not value.is_trusted_markup
    or not template.is_plain_text
      and slot.context is :text(enclosure)
      and trusted.is_whole(value.text, enclosure)
}

pub spec fn is_first_unfilled(name: Str, template: Template, values: Map<Text, Value>) -> Bool {
  any i, segment in template.segments {
    segment is :slot(slot)
      and slot.name == name
      and not can_fill(segment, template, values)
      and every earlier in 0..i { can_fill(template.segments[earlier], template, values) }
  }
}

// The template's own pieces are as they were read, with no sound, and each placeholder has become
// one piece with its value's sound.
spec fn are_pieces_of(
  pieces: [SoundedPiece],
  template: Template,
  values: Map<Text, Value>,
) -> Bool {
  pieces.size == template.segments.size and every i, segment in template.segments {
    match segment {
      :own(piece) => pieces[i].piece == piece and pieces[i].sound is none
      :slot(slot) => values.get(slot.name) is some(value)
        and is_written(value, slot, template.is_plain_text, pieces[i].piece)
        and pieces[i].sound == value.sound
    }
  }
}

// The piece has the value's mark. Unless the value is trusted, nothing in it can start or end a
// tag, or end the attribute that it's in. Plain text has a <br> for each line ending and tab.
spec fn is_written(value: Value, slot: Slot, is_plain_text: Bool, piece: Piece) -> Bool {
  has_mark = match value.mark {
    :ordinary => piece is :inserted(_)
    :pronoun => piece is :pronoun(_)
    :protected => piece is :protected(_)
  }

  has_mark
    and if value.is_trusted_markup {
      piece.text() == value.text
    } else if is_plain_text {
      escaping.has_only_breaks(piece.text())
    } else {
      escaping.has_no_brackets(piece.text())
        and (slot.context is :text(_) or escaping.has_no_quotes(piece.text()))
    }
}

pub fn pieces_of(template: Template, values: Map<Text, Value>) -> List<SoundedPiece>
    fails FillError {
  claim succeeds == every segment in template.segments { can_fill(segment, template, values) }
  claim if fails FillError(error) { is_first_unfilled(error.name, template, values) }
  claim if succeeds { are_pieces_of(result, template, values) }

  template.segments.map(segment => match segment {
    :own(piece) => SoundedPiece { piece }
    :slot(slot) => slot.piece_for(values, template.is_plain_text)
  })
}

fn Slot.piece_for(self, values: Map<Text, Value>, is_plain_text: Bool) -> SoundedPiece
    fails FillError {
  value = values.get(@name) else fail FillError { name: @name, reason: :missing }
  if @refusal(value, is_plain_text) is some(reason) { fail FillError { name: @name, reason } }

  text = @html_for(value, is_plain_text)
  piece: Piece = match value.mark {
    :ordinary => :inserted(text)
    :pronoun => :pronoun(text)
    :protected => :protected(text)
  }

  SoundedPiece { piece, sound: value.sound }
}

fn Slot.refusal(self, value: Value, is_plain_text: Bool) -> Reason? {
  if not value.is_trusted_markup { return none }
  if is_plain_text { return :markup_in_plain_text }
  :text(enclosure) = @context else return :markup_in_attribute
  if trusted.is_whole(value.text, enclosure) { none } else { :markup_not_whole }
}

fn Slot.html_for(self, value: Value, is_plain_text: Bool) -> Text {
  if value.is_trusted_markup { return value.text }
  if is_plain_text { return escaping.for_lines(value.text) }
  if @context is :text(_) {
    escaping.for_text(value.text)
  } else {
    escaping.for_attribute(value.text)
  }
}

// Turns what a template's pieces were resolved to into the template's own kind of text.
pub fn finish(template: Template, take resolved: Text) -> Text {
  if template.is_plain_text { escaping.undo(resolved) } else { resolved }
}
