// The context where the source has a |.
fn at_bar(source: Str) -> Context {
  Survey.of(source.replace("|", "")).context_at(source.find('|') else panic("there's a bar"))
}

test at_bar {
  "|"                                       => :text(:ordinary)
  "\u{feff}|<b>"                            => :text(:ordinary)
  "<b>|</b>"                                => :text(:ordinary)
  "</>|<b>"                                 => :text(:ordinary)
  "a|<b c"                                  => :text(:ordinary)
  "<!---->|"                                => :text(:ordinary)
  "<script>a</script>|"                     => :text(:ordinary)
  "<noscript>|"                             => :text(:ordinary)
  "<svg/>|"                                 => :text(:ordinary)
  "<svg><title>|"                           => :text(:html_in_foreign)
  "<svg><svg></svg></svg>|"                 => :text(:ordinary)
  "<TITLE><b c='|'>"                        => :text(:title)
  "<title/>|"                               => :text(:title)
  "<textarea><!--|"                         => :text(:textarea)
  "<math><mi>|"                             => :text(:html_in_foreign)
  "<math><title>|"                          => :text(:math)
  "<svg><mi>|"                              => :text(:svg)
  "<svg><style/><desc></desc>|"             => :text(:svg)
  "<svg><![CDATA[a]]>|"                     => :text(:svg)
  `<a b="|">`                               => :attribute
  `</><a/b = 'c>"|'>`                       => :attribute
  `<a b=c d="e"f="|"/>`                     => :attribute
  `<a b="c" b="|">`                         => :attribute
  `<script src="|"></script>`               => :attribute
  `<a data-on="|">`                         => :attribute
  `<a ONCLICK="|">`                         => :code_attribute
  `<a b/style='|'>`                         => :code_attribute
  `<iframe srcdoc="" srcdoc="|">`           => :code_attribute
  `<math><annotation-xml encoding="|">`     => :code_attribute
  "<a|>"                                    => :tag
  "<a b=|c>"                                => :tag
  `<a b=|"c">`                              => :tag
  `<a b="c"|>`                              => :tag
  `<a b=c"|">`                              => :tag
  `<a b"|">`                                => :tag
  `<a ="|">`                                => :tag
  `<a="|">`                                 => :tag
  `<a b="|"`                                => :tag
  `</a b="|">`                              => :tag
  `<svg><script><a b="|">`                  => :tag
  "<!-- a |"                                => :comment
  "<!doctype |>"                            => :comment
  "<?php | ?>"                              => :comment
  "<![CDATA[|]]>"                           => :comment
  "<script>|</script>"                      => :code
  "<script/>|"                              => :code
  "<script><!--<script></script>|"          => :code
  "<style>|"                                => :code
  `<iframe><a b="|"></iframe>`              => :code
  "<svg><script><g/>|"                      => :foreign_code
  "<svg><style><desc>|"                     => :foreign_code
  "<svg><script><script></script></style>|" => :foreign_code
  "<svg><style><![CDATA[|]]>"               => :foreign_code
  "<xmp>|</xmp>"                            => :verbatim
  "<plaintext></plaintext>|"                => :verbatim
  "<svg>a</><![CDATA[|]]>"                  => :verbatim
}

test "whether SVG is still open is unknown after anything that a browser would repair" {
  broken = each(
    "<svg></div>",
    "<svg><b>",
    "<svg><desc><b></desc>",
    "<svg><desc><form><form>",
    "<svg><a><desc><a>",
    "<svg><desc><td>",
    "<svg><desc><table><b>",
    "<svg><desc><table><colgroup><b>",
    "<table><noscript><td></noscript><svg><desc><table>",
    "<template><tr></table><svg><desc><table>",
    "<math><mi><b><mglyph>",
    "<select><svg><input>",
    "<select><template></select>",
    "<noscript><svg><noscript>",
    "<frameset>",
  )
  expect at_bar("{broken}|") == :text(:unknown)
  expect at_bar("{broken}<style>a</style><![CDATA[b]]><a c='|'>") is :attribute
    | :noscript_attribute
  expect at_bar("{broken}<title>|</title>") == :text(:title)
  expect at_bar("{broken}<script/>|") == :code
  expect at_bar(broken + each("<style><b></style>|", "<![CDATA[>]]>|")) == :unsure
}

// The tokenizer stops counting at a depth of 1,000.
test "raw text isn't trusted where the tokenizer has lost track of SVG" {
  deep = "<svg>".repeat(2000) + "<desc>"
  expect at_bar("{deep}<script/>|") == :code
  expect at_bar("{deep}<title><b c='|'>") == :unsure
}
