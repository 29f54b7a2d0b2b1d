// Checks that trusted markup leaves the template around it as it was.
import html
import ./context { Enclosure }
import ./markup
import ./survey { Survey, filler }
import ./unfinished

// Whether it closes, in order, just the elements that it opens, and ends where a placeholder could
// stand. It has to be whole both by itself and in the element that it's going into.
pub fn is_whole(text: Str, enclosure: Enclosure) -> Bool {
  not unfinished.ends_in_open_tag(text)
    and not unfinished.ends_in_open_reference(text)
    and is_whole_in(text, :ordinary)
    and (enclosure is :ordinary or is_whole_in(text, enclosure))
}

// A template only remembers a placeholder's enclosure, and not the markup before it. So a value is
// tried after a stand-in, which is some short markup that ends in the same enclosure.
table stand_in_for(enclosure: Enclosure) -> Str {
  :ordinary        => ""
  :title           => "<title>"
  :textarea        => "<textarea>"
  :svg             => "<svg>"
  :math            => "<math>"
  :html_in_foreign => "<svg><desc>"
  :unknown         => "<svg></div>"  // The </div> closes the <svg> only if a <div> is open.
}

// How many elements the nesting has open after each enclosure's stand-in.
const stand_in_depths =
  Enclosure.all.map(enclosure => Survey.of(stand_in_for(enclosure)).nesting.depth())

fn is_whole_in(text: Str, enclosure: Enclosure) -> Bool {
  stand_in = stand_in_for(enclosure)

  // The filler is for a </> at the end, which is only found if something follows it.
  source = stand_in + text + filler
  survey = Survey.of(source)
  if survey.context_at(source.size) != :text(enclosure) { return false }

  // In SVG's HTML, a <b/> that's left open would change how the template's next tags are read.
  if survey.nesting.depth() != stand_in_depths[Int(enclosure)] { return false }

  var open = List<Text>()
  for tag in markup.read(source).tags {
    if tag.start < stand_in.size { continue }
    is_foreign = survey.context_at(tag.start) is :text(:svg | :math) | :foreign_code
    match effect_of(source[tag.start..tag.end], is_foreign) {
      :opens(name) => open.push(name)
      :closes(name) => if open.pop() != name { return false }
      :closes_numbered => if not (open.pop() is some(name) and name[0].is_digit()) { return false }
      :nothing => {}
    }
  }

  open.is_empty()
}

type Effect =
  | opens(Text)
  | closes(Text)
  | closes_numbered  // </>
  | nothing

// `written` is one tag or comment.
fn effect_of(written: Str, is_foreign: Bool) -> Effect {
  if written == "</>" { return :closes_numbered }
  if markup.numbered_tag_at(written) is some(numbered) {
    if numbered.is_self_closing { return :nothing }
    name = written[1..written.size - 1]
    return if name.strip_prefix("/") is some(number) { :closes(number) } else { :opens(name) }
  }

  var tokens = html.tokenizer(written)
  match tokens.next() else panic("a tag or a comment is a token") {
    :start(tag) if tag.is_self_closing or html.is_void(tag.name) and not is_foreign => :nothing
    :start(tag) => :opens(tag.name)
    :end(name) => :closes(name)
    :comment(_) | :text(_) => :nothing
  }
}
