// Decides where placeholders and marked words may stand in an HTML template.
import html
import ./braces { Fault, Located, Part, TemplateError }
import ./context { Context }
import ./markup
import ./survey { Survey, filler }
import ./unfinished

// Returns the context that each part starts in, or fails at the first that can't stand there.
pub fn contexts_of(parts: [Located]) -> List<Context> fails TemplateError {
  source = parts.map(located => sample_of(located.part)).join("")
  survey = Survey.of(source)

  // No tag or reference is open at `checked`, so the search for one needn't go further back.
  var contexts = List<Context>(), start = 0, checked = 0
  for Located { part, position } in parts {
    end = start + sample_of(part).size
    here = survey.context_at(start)
    fault = match part {
      :fixed(_) => none
      :placeholder(_) => placeholder_fault(here, source[checked..start])
      :pronoun(words) | :protected(words) => mark_fault(here, source[checked..start])
        else mark_fault(survey.context_at(end), "")
        else cut_fault(source[start..], words.size)
    }

    if fault is some(found) { fail TemplateError { fault: found, position } }
    if part is not :fixed(_) { checked = start }
    contexts.push(here)
    start = end
  }

  contexts
}

// The HTML that a part stands for.
fn sample_of(part: Part) -> Str {
  match part {
    :fixed(text) | :pronoun(text) | :protected(text) => text
    :placeholder(_) => filler
  }
}

// Says why a placeholder can't stand here, right after the text `before`.
fn placeholder_fault(here: Context, before: Str) -> Fault? {
  match here {
    :text(_) | :noscript_attribute if unfinished.ends_in_open_tag(before) => :completes_tag
    :text(_) | :attribute | :noscript_attribute => if unfinished.ends_in_open_reference(before) {
      :completes_reference
    } else {
      none
    }
    :code_attribute => :in_code_attribute
    :tag => :in_tag
    :comment if before.ends_with("</") => :completes_tag  // The filler made a comment of it.
    :comment => :in_comment
    :code | :foreign_code => :in_code
    :verbatim => :in_verbatim_text
    :unsure => :after_broken_markup
  }
}

fn mark_fault(here: Context, before: Str) -> Fault? {
  if here is :attribute | :noscript_attribute { :in_tag } else { placeholder_fault(here, before) }
}

// The marked words are the first `size` bytes of `text`. What follows them is known, so "AT&T" is
// fine, unless it really does run on into a reference or a numbered tag.
fn cut_fault(text: Str, size: Size) -> Fault? {
  at = try text[..size].bytes.find_last_where(byte => byte is '<' | '&')
  if markup.numbered_tag_at(text[at..]) is some(tag) and at + tag.size > size {
    return :completes_tag
  }

  (_, name_size) = try html.parse_reference(try text[at..].strip_prefix("&"), false)
  if at + 1 + name_size > size { :completes_reference } else { none }
}
