// The wording depends on what a reader sees, and not on how the markup was put together.
import elision { Piece, SoundedPiece }
import random
import ../demo/french
import ./generators { jumble, pick, sounded }
import ./helpers { checked_pass, joined }

// Each is one whole tag or comment.
const tags: List<Text> = [
  "<b>",
  "</b>",
  "<br>",
  "<sup>",
  "</sup>",
  "<q>",
  "</q>",
  `<a href="/le?a>b">`,
  "<img src=a />",
  "</a >",
  "<!-- à le -->",
  "<!>",
  "<?php ?>",
  "<12>",
  "</12>",
  "<2/>",
  "</>",
]

// Cuts one or more values out of the inside of some of the tags in a template's text.
fn with_values_in_tags(edit rng: random.Rng, template: Str) -> List<Piece> {
  var pieces = List<Piece>(), text = "", rest = template
  while not rest.is_empty() {
    tag = tags.first_where(each => rest.starts_with(each)) else {
      text.push_char(rest.next_char() else panic("the text isn't empty"))
      continue
    }

    rest = rest[tag.size..]
    text.add("<")
    var inside = tag[1..tag.size - 1]
    while rng.below(3) > 0 {
      skipped = inside.first_chars(rng.below(4))
      value = inside[skipped.size..].first_chars(rng.below(4))
      inside = inside[skipped.size + value.size..]
      text.add(skipped)
      if not text.is_empty() { pieces.push(:fixed(replace(edit text, ""))) }
      pieces.push(each_kind(value)[rng.below(3)])
    }

    text.add("{inside}>")
  }

  pieces + [Piece.fixed(text)]
}

fn each_kind(value: Str) -> List<Piece> { [:inserted(value), :pronoun(value), :protected(value)] }

// A template's own text has no sound.
fn with_sounded_values(
  edit rng: random.Rng,
  pieces: [Piece],
  has_sounds: Bool,
) -> List<SoundedPiece> {
  sounded(edit rng, pieces, has_sounds)
    .map(each => if each.piece is :fixed(_) { SoundedPiece { piece: each.piece } } else { each })
}

test "values inside tags give the same text as if they were typed, whatever their sounds" (
  seed: u32,
) {
  var rng = random.new(seed)
  for has_sounds in [false, true] {
    for _ in 0..200 {
      typed = with_sounded_values(edit rng, jumble(edit rng, tags), has_sounds)
      var pieces = List<SoundedPiece>()
      for each in typed {
        if each.piece is :fixed(text) {
          pieces.append(
            with_sounded_values(edit rng, with_values_in_tags(edit rng, text), has_sounds)
          )
        } else {
          pieces.push(each)
        }
      }

      once = checked_pass(pieces)
      expect once.size == pieces.size and joined(once) == joined(checked_pass(typed))
    }
  }
}

test "a tag with a value in it doesn't change which space a merge keeps, even inside a word" {
  value = each(each_kind("x"))
  pieces = [Piece.inserted("à&nbsp;"), :fixed("l<b id="), value, :fixed(">e chat")]
  expect elision.resolve(pieces, french.rules()) == "au&nbsp;<b id=x>chat"
}

// Whether "de le" merges, which it only does if pieces meet in the markup after it.
fn merges(before: Str, middle: [Piece], after: Str) -> Bool {
  pieces = [Piece.fixed("de le {before}")] + middle + [Piece.fixed("{after} port")]
  elision.resolve(pieces, french.rules()).starts_with("du")
}

test "pieces meet wherever they're cut, except at a value that's wholly inside one tag" {
  for first in tags.filter(tag => tag.is_ascii() and tag != "</q>") {
    for second in ["<b>", "</>", "<0>", "<!---->"] {
      markup = first + second
      for start in 0..=markup.size {
        expect merges(markup[..start], [], markup[start..])
        for end in start..=markup.size {
          (before, value, after) = (markup[..start], markup[start..end], markup[end..])
          is_inside = 0 < start and end < first.size or first.size < start and end < markup.size
          expect merges(before, [:fixed(value)], after)
          for piece in each_kind(value) { expect merges(before, [piece], after) == not is_inside }
        }
      }
    }
  }
}

test "a frame's fallback has tags and comments, and a script has none" {
  frame = each("iframe", "noembed", "noframes")
  expect not merges("<{frame}><a href=", [:inserted("/x")], ">a</{frame}>")
  expect not merges("<{frame}><!--", [:inserted("x")], "--></{frame}>")
  expect merges("<{frame}><b>", [:inserted("x")], "</b></{frame}>")
  expect merges("<script>a<b", [:inserted("x")], ">c</script>")
}

// Quotation marks, and whatever is read differently beside one.
const quoting: List<Text> = [
  "«", "«", "«", "»", "»", "»", "« ", " »", "<b>", "<br>", "<sup>", "</sup>", "</>", "\"", "'", "‘",
  ".", "-", "\n",
]

test "words come out the same with <q> and </q> as with « and »" (seed: u32) {
  var rng = random.new(seed)
  for has_sounds in [false, true] {
    for _ in 0..200 {
      opening = pick(edit rng, ["<q>", "<Q>", `<q cite="/le" lang=fr>`, "<q\n>"])
      closing = pick(edit rng, ["</q>", "</Q>", "</q >"])
      typed = sounded(edit rng, jumble(edit rng, quoting), has_sounds)
      tagged =
        typed.map(each => SoundedPiece { ..each, piece: with_tags(each.piece, opening, closing) })
      expect checked_pass(tagged)
        == checked_pass(typed).map(piece => with_tags(piece, opening, closing))
    }
  }
}

fn with_tags(piece: Piece, opening: Str, closing: Str) -> Piece {
  text = piece.text().replace("«", opening).replace("»", closing)
  match piece {
    :fixed(_) => :fixed(text)
    :inserted(_) => :inserted(text)
    :pronoun(_) => :pronoun(text)
    :protected(_) => :protected(text)
  }
}
