// Builds texts out of stretches that are known to be headlines or not, beside what each must
// become.
import elision { Elision, Rules, Template, Value }
import random
import ./generators { pick }

// None of these shows a lower-case letter, and none is a break.
const in_capitals: List<Text> = [
  "VITA ",
  "1º ",
  "… ",
  "«PIÙ» ",
  "&Agrave; ",
  "東京 ",
  "<b>",
  `<a title="un libro">`,
  "<!-- un -->",
  "FINE.\nPOI ",
]

const in_lower_case: List<Text> = ["ha ", "Poi ", "&egrave; ", "STRAßE ", "<i>x</i> ", "(ж) "]

const breaks: List<Text> = [
  "<br>",
  "</p><p>",
  "<img src=a>",
  "<1/>",
  "<script>a</script>",
  "\n\n",
  "\u{2029}",
]

// Returns some words, and whether they show a lower-case letter.
fn some_words(edit rng: random.Rng) -> (Text, Bool) {
  var text = "", has_lower_case = false
  for _ in 0..rng.below(4) {
    is_lower = rng.below(5) == 0
    text.add(pick(edit rng, if is_lower { in_lower_case } else { in_capitals }))
    if is_lower { has_lower_case = true }
  }

  (text, has_lower_case)
}

test "a lone capital that elides goes to all capitals only in a stretch of capitals" (seed: u32) {
  rules =
    Rules.new("aeo", [Elision { word: "e", becomes: "ed" }, Elision { word: "od", becomes: "odd" }])
  values = Map.of(["ENI", "Enel", "O"], name => (copy name, Value { text: name }))
  var rng = random.new(seed)
  for _ in 0..100 {
    var template = "", expected = ""
    for _ in 0..1 + rng.below(3) {
      ((before, is_lower_before), (after, is_lower_after)) =
        (some_words(edit rng), some_words(edit rng))
      (word, name) =
        (pick(edit rng, ["E", "E", "e", "OD"]), pick(edit rng, ["ENI", "ENI", "Enel", "O"]))
      elided = match word {
        "e" => "ed"
        "OD" => "ODD"
        else => if name == "ENI" and not (is_lower_before or is_lower_after) { "ED" } else { "Ed" }
      }

      end = pick(edit rng, breaks)
      template.add("{before}{word} \{{name}} - {after}{end}")
      expected.add("{before}{elided} {name} - {after}{end}")
    }

    expect elision.fill(Template.html(template), values, rules) == expected
  }
}

test "in plain text, a line ending after a value ends the stretch, and any other doesn't" {
  rules = Rules.new("o", [Elision { word: "e", becomes: "ed" }])
  values: Map<Text, Value> = Map.of_pairs([("x", Value { text: "OPERE" })])
  expect elision.fill(Template.plain_text("VITA E \{x}\nUn libro"), values, rules)
    == "VITA ED OPERE\nUn libro"
  expect elision.fill(Template.plain_text("Un libro\nVITA E \{x}"), values, rules)
    == "Un libro\nVITA Ed OPERE"
}
