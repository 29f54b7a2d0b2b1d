// Draws well-formed templates of HTML, SVG and MathML, breaks them, and asks a model of each
// browser what became of the values.
import elision { Rules, Template, Value }
import random
import ./browser { Browser }
import ./generators { pick }
import ./helpers { filled }

type Content = flow | phrase | svg | math

// The tags that open something, separated by |, and what it may hold.
fn containers(content: Content) -> List<(Text, Content)> {
  foreign: List<(Text, Content)> = [("svg", :svg), ("svg", :svg), ("math", :math)]
  match content {
    :flow => foreign + [
      ("div", Content.flow),
      ("p", :phrase),
      ("ul|li", :flow),
      ("table|tr|td", :flow),
      ("table|tbody|tr|th", :flow),
      ("table|caption", :phrase),
      ("template", :flow),
      ("span", :phrase),
    ]
    :phrase => foreign + [("b", Content.phrase), ("span", :phrase)]
    :svg => [("g", :svg), ("a", :svg), ("svg", :svg), ("foreignObject", :flow), ("desc", :phrase)]
    :math => [
      ("mrow", :math),
      ("mtext", :phrase),
      ("annotation-xml", :math),
      ("annotation-xml|svg", :svg),
      ("annotation-xml encoding=text/html", :flow),
    ]
  }
}

const phrase_leaves: List<Text> = [
  `{x}`,
  `<img alt="{x}">`,
  `<script>a<b</script>`,
  `<textarea><b>{x}</textarea>`,
  `<noscript><img src="{x}">{x}</noscript>`,
  `<noscript><style>a<b</style></noscript>`,
  `<select><option>{x}</option><script>a<b</script></select>`,
  `<select><option><svg><title>{x}</title></svg></option></select>`,
]

fn leaves(content: Content) -> List<Text> {
  match content {
    :flow => phrase_leaves + [`<form><input value="{x}"></form>`, "<table><col></table>"]
    :phrase => phrase_leaves
    :svg => [
      `{x}`,
      `<path d="{x}"/>`,
      "<script/>",
      "<style><![CDATA[a>b<c]]></style>",
      `<title>{x}</title>`,
    ]
    :math => [`<mi>{x}</mi>`, "<mi><mglyph/></mi>", "<![CDATA[><b>]]>"]
  }
}

// Each item is a tag or a leaf.
fn well_formed(edit rng: random.Rng, content: Content, depth: Int) -> List<Text> {
  var items = List<Text>()
  for _ in 0..1 + rng.below(2) {
    if depth == 0 or rng.below(4) == 0 {
      items.push(pick(edit rng, leaves(content)))
      continue
    }

    choices = containers(content)
    (path, inner) = choices[rng.below(choices.size)]
    tags = path.split('|').list()
    items.append(tags.map(tag => "<{tag}>"))
    items.append(well_formed(edit rng, inner, depth - 1))
    items.append(tags.reversed().map(tag => "</{tag.cut(' ').0}>"))
  }

  items
}

const stray_names =
  "a b button col desc div form frameset input li math mglyph mi noscript p select"
    + " svg table td template tr"

// Each is harmless if it's read in one way, and not if it's read in another.
const traps: List<Text> = [
  `<script/>{x}</script>`,
  `<style/>{x}</style>`,
  `<xmp>{x}</xmp>`,
  `<plaintext>{x}`,
  `<textarea><script>{x}</script></textarea>`,
  `<title></template><script>{x}</script></title>`,
  `<title><frame onload="{x}"></title>`,
  `<textarea><a title="</textarea><img src=x {x}>">`,
  `<style><a title="</style>{x}`,
  `<script><!--</script>{x}`,
  `<![CDATA[><script>]]>{x}`,
  `<![CDATA[><a title="]]><img src=x {x}>">`,
  `<a title="</noscript><img src=x {x}>">`,
  `<a title="<{x}><b>">`,
  `<a title="</noscript{x}><b>">`,
]

fn broken(edit rng: random.Rng) -> Text {
  var items = well_formed(edit rng, :flow, 1 + rng.below(4))
  strays = stray_names.words().map(name => copy name)
  for _ in 0..rng.below(4) {
    (at, name) = (rng.below(items.size), pick(edit rng, strays))
    match rng.below(5) {
      0 => items[at] = ""
      1 => items.insert(at, "<{name}>")
      2 => items.insert(at, "</{name}>")
      3 => items.swap(at, rng.below(items.size))
      else => {
        items.insert(at + 1 + rng.below(items.size - at), "</{name}>")
        items.insert(at, "<{name}>")
      }
    }
  }

  items.insert(rng.below(items.size + 1), pick(edit rng, traps))
  items.join("")
}

fn structure_with(text: Str, template: Template, reader: Browser) -> List<Text> {
  reader.structure_of(filled(template, [("x", Value { text })], Rules.new()))
}

test "no browser finds a plain value in a tag or a script, however broken the template" (
  seed: u32,
) {
  var rng = random.new(seed), accepted = 0
  for _ in 0..100 {
    template = Template.html(broken(edit rng)) catch _ { continue }
    accepted += 1
    each_browser = browser.browsers()[rng.below(8)]
    expected = structure_with("a", template, each_browser)
    for text in [" onerror=go() ", "/noscript "] {
      expect structure_with(text, template, each_browser) == expected
    }
  }

  expect accepted > 5
}

test "a well-formed template that's safe is accepted" (seed: u32) {
  var rng = random.new(seed)
  for _ in 0..100 {
    text = well_formed(edit rng, :flow, 5).join("")
    expect Template.html(text + `<script>a<b</script>{x}`) succeeds
  }
}
