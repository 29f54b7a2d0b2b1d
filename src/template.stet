// Reads a template once, and turns it into pieces for each set of values.
import ./braces { Part, TemplateError }
import ./context { Context }
import ./escaping
import ./placement
import ./sentence { Piece }
import ./trusted

// Pieces are HTML, so a plain-text template is kept as the HTML that shows its characters.
pub type Template { segments: List<Segment>, is_plain_text: Bool }

type Segment = own(Piece) | slot(Slot)

// The context is visible text or an attribute.
type Slot { name: Text, context: Context }

// How a value's words are treated. These match inserted, pronoun and protected pieces.
pub type Mark = ordinary | pronoun | protected

// Its text is shown just as it is, unless it's trusted markup, which goes in unescaped.
pub data Value { text: Text, mark: Mark = :ordinary, is_trusted_markup: Bool = false }

// It's about the first placeholder that couldn't be filled.
pub data FillError { name: Text, reason: Reason }

pub table Reason       | message: Str {
  missing              | "has no value"
  markup_in_plain_text | "can't take markup, since the template is plain text"
  markup_in_attribute  | "can't take markup, since it's in an attribute"
  markup_not_whole     | "was given markup that leaves something open, or closes what it didn't open"
}

pub FillError is Shown {
  fn text(self) -> Text { "\{{@name}} {@reason.message}" }
}

// Reads a template that's HTML. It's refused unless any plain value is safe in each placeholder.
pub fn Template.html(text: Str) -> Template fails TemplateError {
  cutting = braces.cut(text)

  // Nothing is read after a brace that's at fault, so a part that's out of place comes before it.
  contexts = placement.contexts_of(cutting.parts)
  if cutting.error is some(error) { fail error }
  Template {
    segments: List.filled_by(
      contexts.size,
      at => html_segment(cutting.parts[at].part, contexts[at]),
    ),
    is_plain_text: false,
  }
}

fn html_segment(part: Part, here: Context) -> Segment {
  match part {
    :fixed(text) => :own(:fixed(text))
    :pronoun(text) => :own(:pronoun(text))
    :protected(text) => :own(:protected(text))
    :placeholder(name) => :slot(Slot { name, context: here })
  }
}

// Reads a template in which nothing is markup, and nothing will be escaped.
pub fn Template.plain_text(text: Str) -> Template fails TemplateError {
  cutting = braces.cut(text)
  if cutting.error is some(error) { fail error }
  Template {
    segments: cutting.parts.map(located => plain_segment(located.part)),
    is_plain_text: true,
  }
}

fn plain_segment(part: Part) -> Segment {
  match part {
    :fixed(text) => :own(:fixed(escaping.for_text(text)))
    :pronoun(text) => :own(:pronoun(escaping.for_text(text)))
    :protected(text) => :own(:protected(escaping.for_text(text)))
    :placeholder(name) => :slot(Slot { name, context: :text(:ordinary) })
  }
}

// The names of its placeholders, each once, in order of first use.
pub fn Template.names(self) -> List<Text> {
  var names = Set<Text>()
  for segment in @segments {
    if segment is :slot(slot) { names.add(slot.name) }
  }

  names.keys()
}

pub fn pieces_of(template: Template, values: Map<Text, Value>) -> List<Piece> fails FillError {
  template.segments.map(segment => match segment {
    :own(piece) => piece
    :slot(slot) => slot.piece_for(values, template.is_plain_text)
  })
}

fn Slot.piece_for(self, values: Map<Text, Value>, is_plain_text: Bool) -> Piece fails FillError {
  value = values.get(@name) else fail FillError { name: @name, reason: :missing }
  if @refusal(value, is_plain_text) is some(reason) { fail FillError { name: @name, reason } }

  text = @html_for(value)
  match value.mark {
    :ordinary => :inserted(text)
    :pronoun => :pronoun(text)
    :protected => :protected(text)
  }
}

fn Slot.refusal(self, value: Value, is_plain_text: Bool) -> Reason? {
  if not value.is_trusted_markup { return none }
  if is_plain_text { return :markup_in_plain_text }
  :text(enclosure) = @context else return :markup_in_attribute
  if trusted.is_whole(value.text, enclosure) { none } else { :markup_not_whole }
}

fn Slot.html_for(self, value: Value) -> Text {
  if value.is_trusted_markup { return value.text }
  if @context is :text(_) {
    escaping.for_text(value.text)
  } else {
    escaping.for_attribute(value.text)
  }
}

// Turns what a template's pieces were resolved to into the template's own kind of text.
pub fn finish(template: Template, take resolved: Text) -> Text {
  if template.is_plain_text { escaping.undo(resolved) } else { resolved }
}
