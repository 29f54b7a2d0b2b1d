// Decides where placeholders and marked words may stand in an HTML template.
import html
import ./braces { Fault, Located, Part, TemplateError }
import ./context { Context }
import ./markup
import ./segment { Segment, Setting, Slot }
import ./survey { Survey, filler }
import ./unfinished

// Returns a segment for each part, or fails at the first that can't stand where it is.
pub fn segments_of(parts: [Located]) -> List<Segment> fails TemplateError {
  source = parts.map(located => sample_of(located.part)).join("")
  survey = Survey.of(source)

  // No tag or reference is open at `checked`, so the search for one needn't go further back.
  var segments = List<Segment>(), start = 0, checked = 0
  for Located { part, position } in parts {
    segment = segment_of(part, survey, source, checked, start) catch fault {
      fail TemplateError { fault, position }
    }

    segments.push(segment)
    if part is not :fixed(_) { checked = start }
    start += sample_of(part).size
  }

  segments
}

// The HTML that a part stands for.
fn sample_of(part: Part) -> Str {
  match part {
    :fixed(text) | :pronoun(text) | :protected(text) => text
    :placeholder(_) => filler
  }
}

// The part is at `start` in the source, and no tag or reference is open at `checked`.
fn segment_of(part: Part, survey: Survey, source: Str, checked: Size, start: Size) -> Segment
    fails Fault {
  before = source[checked..start]
  if part is :pronoun(words) | :protected(words) {
    check_mark_edge(survey.context_at(start), before)
    check_mark_edge(survey.context_at(start + words.size), "")
    if cut_fault(source[start..], words.size) is some(fault) { fail fault }
  }

  match part {
    :fixed(text) => :own(:fixed(text))
    :pronoun(words) => :own(:pronoun(words))
    :protected(words) => :own(:protected(words))
    :placeholder(name) =>
      :slot(Slot { name, setting: setting_at(survey.context_at(start), before) })
  }
}

// The setting of a placeholder that's here, right after the text `before`.
fn setting_at(here: Context, before: Str) -> Setting fails Fault {
  setting: Setting = match here {
    :text(_) | :noscript_attribute if unfinished.ends_in_open_tag(before) => fail :completes_tag
    :text(enclosure) => :html_text(enclosure)
    :attribute | :noscript_attribute => :attribute
    :code_attribute => fail :in_code_attribute
    :tag => fail :in_tag
    :comment if before.ends_with("</") => fail :completes_tag  // The filler made a comment of it.
    :comment => fail :in_comment
    :code | :foreign_code => fail :in_code
    :verbatim => fail :in_verbatim_text
    :unsure => fail :after_broken_markup
  }

  if unfinished.ends_in_open_reference(before) { fail :completes_reference }
  setting
}

// Marked words start and end where a placeholder could stand, but not in an attribute.
fn check_mark_edge(here: Context, before: Str) fails Fault {
  if here is :attribute | :noscript_attribute { fail :in_tag }
  _ = setting_at(here, before)
}

// The marked words are the first `size` bytes of `text`. What follows them is known, so "AT&T" is
// fine, unless it really does run on into a reference or a numbered tag.
fn cut_fault(text: Str, size: Size) -> Fault? {
  at = try text[..size].bytes.find_last_where(byte => byte is '<' | '&')
  if markup.numbered_tag_at(text[at..]) is some(tag) and at + tag.size > size {
    return :completes_tag
  }

  (_, name_size) = try html.parse_reference(try text[at..].strip_prefix("&"), false)
  if at + 1 + name_size > size { :completes_reference } else { none }
}
