# elision
Fixes the small words around inserted values in French and similar languages. A template that puts "de" before a place gets "de Paris", "d'Orléans", "du Havre" or "des Alpes", with its formatting tags intact.

Add it to a Stet project with `stet add DIR local/elision`, where DIR is this folder.

    import local/elision { Elision, Merge, Rules }

    fn main() {
      french = Rules.new(
        vowels: "aeiouh",
        elisions: [Elision { word: "de", becomes: "d'" }, Elision { word: "le", becomes: "l'" }],
        merges: [Merge { first: "de", second: "le", becomes: "du" }],
        blocks_elision: ["hibou*", "Havre"],
      )

      // Prints "près d'<b>Orléans</b>", "près du <b>Havre</b>" and "près de <b>l'étang</b>".
      for place in ["Orléans", "Le Havre", "le étang"] {
        pieces: List<elision.Piece> = [:fixed("près de <b>"), :inserted(place), :fixed("</b>")]
        Console.print(elision.resolve(pieces, french))
      }
    }

demo/main.stet is a longer program, and demo/french.stet has fuller French rules to start from.

## Pieces
`resolve(pieces, rules)` returns the text. `resolve_pieces` returns the same pieces with their new text. Neither can fail.

| Piece | What it's for | Its words |
|-|-|-|
| `:fixed(text)` | The template's own text | Elide and merge |
| `:inserted(text)` | A value | Elide and merge |
| `:pronoun(text)` | The "le" in "merci de le dire" | Elide, and never merge |
| `:protected(text)` | A title or a person's name, as in "de Les Misérables" | Never change |

- **Only the words where pieces meet are fixed.** The first or last word of a piece may elide, or merge into the word before it. The rest stays as it was written.
- **Write the full forms,** "de le" and not "du" or "de l'". A word is never expanded again.
- **Every piece is HTML, and nothing is escaped for you.** Escape an untrusted value before you insert it. References such as `&nbsp;` and `&Eacute;` are understood.
- Words meet across inline tags, unknown tags, comments and numbered tags such as `<0>`. They don't meet across `<br>`, a block, an image, a blank line or punctuation. Elision also reaches past an opening quotation mark, as in "d'« Antigone »".

## Rules
Each argument of `Rules.new` is optional. It fails with a `RuleError` if a rule isn't made of single words or can't work, as when a word would elide twice. Words match in any case, and the new spelling takes the old one's capitals.

| Argument | What it lists |
|-|-|
| `vowels` | The letters that words elide before. Each stands for its accented forms too |
| `elisions` | `Elision { word, becomes }`. The space goes if `becomes` ends in an apostrophe, so "ce" can become "cet" too. With `only_before: ["il", "ils"]`, it applies before those words instead of before vowels |
| `merges` | `Merge { first, second, becomes }`. `second` may be elided, as in Italian's "di" and "l'" |
| `blocks_elision` | Words that nothing elides before. `"haut*"` is any word that starts with "haut" |
| `allows_elision` | Words that count as starting with a vowel, such as "Yves". If a word is in both lists, the longer entry decides |

Where several elisions or merges fit, the first one listed applies.

## What's proved
These hold for any rules and any sentence, once it has been split into words:
- Two words merge only when neither could still elide.
- No word of a pronoun or a protected title merges, and no protected word is respelled.
- Nothing elides before a word that's listed in full in `blocks_elision`.
- Each word is accounted for once and in order, by itself or as part of a merged word.
- Resolving the words always ends. No rule then applies at any meeting point, so resolving those words again changes nothing.

## What's only tested
- Reading the rules, the markup and the words, and writing the words back. So it's tested, on generated sentences with broken markup, that tags come back unchanged and that a second pass over the resulting pieces or text changes nothing.
- Which words are at a meeting point and which rule applies there, against a plain model and examples in four languages.
- Capitals, spacing, and exceptions that end in `*`.
- That time grows in step with the text, up to 3 MB. That takes about half a second and 300 MB.
