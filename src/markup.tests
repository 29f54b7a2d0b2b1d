// The visible text, with a | for each break.
fn seen(source: Str) -> Text {
  read(source).glyphs
    .map(glyph => "{if glyph.follows_break { "|" } else { "" }}{glyph.char}")
    .join("")
}

test seen {
  "de l'été"                          => "de l'été"
  "de <b>l</b>e"                      => "de le"
  `<a title="x > y">a</a>`            => "a"
  "a<!-- <b> de -->b"                 => "ab"
  "<q>a</q><Q lang=fr>b</Q ><q/>"     => "«a»«b»|«"
  "<title><q></title><!--<q>-->"      => "|<q>"
  "<city>a</city><link>b</link>"      => "ab"
  "a<br>b<img src=x>c<icon/>d<wbr/>e" => "a|b|c|de"
  "a<input>b<svg></svg>c"             => "a|b|c"
  "<p>a</p><P>b</P>c"                 => "|a|b|c"
  "a<script>de <b> le</script>b"      => "a|b"
  "a<style>de le</style>b"            => "a|b"
  "a<0>b</0><12>c</>d<1/>e"           => "abcd|e"
  "a<1234567890>b"                    => "ab"
  "<textarea>a<0>b</0>c"              => "|abc"
  "1 < 2 <3 <> 4"                     => "1 < 2 <3 <> 4"
  "a<b class="                        => "a"
  "&Eacute;&#39;&nbsp;&lt;b&gt;"      => "É'\u{a0}<b>"
  "&fjlig;"                           => "&fjlig;"
  "R&D &eacute &nosuch; &"            => "R&D &eacute &nosuch; &"
  "\u{2068}a\u{ad}b&shy;c\u{2069}"    => "abc"
}

test "words don't meet across something that isn't text" {
  name =
    each("img", "input", "svg", "math", "canvas", "video", "audio", "iframe", "embed", "object")
  expect seen("a<{name}></{name}>b") == "a|b"
}

test "a glyph knows the bytes that spell it" {
  source = "é<b>&amp;</b>\r\n"
  expect read(source).glyphs.map(glyph => source[glyph.start..glyph.end])
    == ["é", "&amp;", "\r", "\n"]
}

test "the mark that a tag shows has no bytes, and is where the tag starts" {
  expect read("<q></></q>").glyphs.map(glyph => (glyph.start, glyph.end)) == [(0, 0), (6, 6)]
}

test "glyphs come in order, and never overlap" (source: Text) {
  var end = 0
  for glyph in read("<b>é{source}").glyphs {
    expect end <= glyph.start <= glyph.end
    expect glyph.start < glyph.end or glyph.char is '«' | '»'
    end = glyph.end
  }
}
