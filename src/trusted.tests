test is_whole {
  "", :ordinary                                   => true
  "a < b &amp; c > d", :ordinary                  => true
  `<I>a<b c="</i>"></B></i>`, :ordinary           => true
  "<br><img src=a><icon/><!-- <b> -->", :ordinary => true
  "<script>a<b</script>", :ordinary               => true
  "<textarea><b></textarea>", :ordinary           => true
  "<0>a<1>b</></0><2/>", :ordinary                => true
  "<svg><desc><b></b></desc></svg>", :ordinary    => true
  "</b><b>", :ordinary                            => false
  "<p>a", :ordinary                               => false
  "<br></br>", :ordinary                          => false
  "<a href=/a/>", :ordinary                       => false
  "<b c='>", :ordinary                            => false
  "<!-- a >", :ordinary                           => false
  "R&D", :ordinary                                => false
  "a <1", :ordinary                               => false
  "<0>a", :ordinary                               => false
  "<0>a</1>", :ordinary                           => false
  "<b>a</>", :ordinary                            => false
  "</>", :ordinary                                => false
  "<script/>", :ordinary                          => false
  "<title/>", :ordinary                           => false
  "<plaintext></plaintext>", :ordinary            => false
  "<svg><b></b></svg>", :ordinary                 => false
  "<b>&eacute;</b>", :title                       => true
  "<b>", :title                                   => false
  "<title></title>", :title                       => false
  "<!-- </textarea><textarea> -->", :textarea     => false
  "<tspan>a</tspan>", :svg                        => true
  "<b>a</b>", :svg                                => false
  "<b>a</b>", :html_in_foreign                    => true
  "<b/>", :html_in_foreign                        => false
  "<select/>", :ordinary                          => false
  "<b>a</b><script>go()</script>", :unknown       => true
  "<script>a<b</script>", :unknown                => false
  "<title><br></title>", :svg                     => true
  "<title><br></title>", :math                    => false
  "<iframe><br></iframe>", :ordinary              => true
  "<iframe><br></iframe>", :svg                   => false
  "<link>", :svg                                  => false
  "<![CDATA[ >", :svg                             => false
}

test "each stand-in ends in its own enclosure" {
  enclosure = each(Enclosure.all)
  stand_in = stand_in_for(enclosure)
  expect Survey.of(stand_in).context_at(stand_in.size) == :text(enclosure)
}
