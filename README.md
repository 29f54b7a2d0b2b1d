# elision
Fixes the small words around inserted values in French and similar languages. A template that puts "de" before a place gets "de Paris", "d'Orléans", "du Havre" or "des Alpes", with its formatting tags intact.

Add it to a Stet project with `stet add DIR local/elision`, where DIR is this folder.

    import local/elision { Elision, Merge, Rules }

    fn main() {
      french = Rules.new(
        vowels: "aeiouh",
        elisions: [Elision { word: "de", becomes: "d'" }, Elision { word: "le", becomes: "l'" }],
        merges: [Merge { first: "de", second: "le", becomes: "du" }],
        blocks_elision: ["hibou*", "Havre"],
      )

      // Prints "près d'<b>Orléans</b>", "près du <b>Havre</b>" and "près de <b>l'étang</b>".
      for place in ["Orléans", "Le Havre", "le étang"] {
        pieces: List<elision.Piece> = [:fixed("près de <b>"), :inserted(place), :fixed("</b>")]
        Console.print(elision.resolve(pieces, french))
      }
    }

demo/main.stet is a longer program, and demo/french.stet has fuller French rules to start from.

## Pieces
`resolve(pieces, rules)` returns the text. `resolve_pieces` returns the same pieces with their new text. Neither can fail.

| Piece | What it's for | Its words |
|-|-|-|
| `:fixed(text)` | The template's own text | Elide and merge |
| `:inserted(text)` | A value | Elide and merge |
| `:pronoun(text)` | The "le" in "merci de le dire" | Elide, and never merge |
| `:protected(text)` | A title or a person's name, as in "de Les Misérables" | Never change |

- **Only the words where pieces meet are fixed.** The first or last word of a piece may elide, or merge into the word before it, and so may a word that a merge leaves first. The rest stays as it was written.
- **A value wholly inside a tag or a comment makes no meeting point,** whatever its kind. It's as if you had typed it into the template, so `Merci de <a href="{url}">le signaler</a>` stays as written. So does `de <a href="{url}">le port</a>`, where you should write "du".
- **Mark a person's name as protected.** Its first word is at a meeting point like any other, so `de {De Angelis}` gives "de D'Angelis" if it's only inserted.
- **Write the full forms where pieces meet,** "de le" and not "du" or "de l'". A word is never expanded again.
- **Every piece is HTML, and nothing is escaped for you.** Escape an untrusted value before you insert it. References such as `&nbsp;` and `&Eacute;` are understood.
- Words meet across inline tags, unknown tags, comments and numbered tags such as `<0>`. They don't meet across `<br>`, a block, an image, a blank line or punctuation. Elision also reaches past an opening quotation mark, as in "d'« Antigone »", though nothing merges across one.
- `<q>` and `</q>` count as « and », in either case and with any attributes. So `de <q>{Le Monde}</q>` stays as written, while `de <cite>{Le Monde}</cite>` merges.

## Rules
Each argument of `Rules.new` is optional. It fails with a `RuleError` if a rule isn't made of single words or can't work, as when a word would elide twice. Words match in any case, and the new spelling takes the old one's capitals.

| Argument | What it lists |
|-|-|
| `vowels` | The letters that words elide before. Each stands for its accented forms too |
| `elisions` | `Elision { word, becomes }`. The space goes if `becomes` ends in an apostrophe, so "ce" can become "cet" too. With `only_before: ["il", "ils"]`, it applies before those words instead of before vowels |
| `merges` | `Merge { first, second, becomes }`. `second` may be elided, as in Italian's "di" and "l'" |
| `blocks_elision` | Words that nothing elides before. `"haut*"` is any word that starts with "haut" |
| `allows_elision` | Words that count as starting with a vowel, such as "Yves". If a word is in both lists, the longer entry decides |

Where several elisions or merges fit, the first one listed applies.

**Rules must be trusted,** so don't take them from your program's users. Under rules that elide and merge one word again and again, time is quadratic in the length of the text.

## What's proved
These hold for any rules and any pieces, whenever the call returns.

Of the text that comes back (the claims are in elision.stet and src/rewrite.stet):
- Everything that was read as markup comes back unchanged and in order, and each piece keeps its mark.
- The only characters that change are those of small words that the rules name, and the spaces after them.
- No word changes if any of it is in a protected piece. No word merges if any of it is in a pronoun.
- A word that was given a new spelling is written where it began, and nothing is left of the old one.
- A lone fixed piece comes back as it is, so a second pass over the text changes nothing.

Of the words that come out, before they're written back (src/settle.stet):
- Each is a word that was read, or what the rules make of some neighbors. None is lost or moved, and where several rules fit, the first applies.
- Elision comes before merging. If a word can elide before the word that comes out after it, it doesn't merge into the word before, unless a rule merges its elided form.
- Nothing elides before a word that's listed in full in `blocks_elision`.
- No meeting point is missed: at each one that was found, no rule still applies, except to a word that's marked or taken for part of a name. That's stated from the lists of rules, vowels and exceptions, and not with the code that applies them.
- Settling the words always ends, and settling them again changes nothing.

When `Rules.new` accepts the rules, it keeps every elision and merge in order, with the words that it changes and what they become. It drops no fully listed blocking word.

The proofs take as given how the text was split into markup and words, which words are at a meeting point, what counts as a letter, and which spellings are the same word. They also assume the claims of Stet's `std`, `html` and `unicode`.

## What's only tested
- Telling markup from text, and that a new spelling never makes or breaks a tag. On generated sentences with broken markup and tangled rules, a second reader finds the same tags, numbered tags, comments, scripts and invisible characters, in the same order.
- Splitting the text into words, and finding the meeting points, quotation marks and breaks. That's compared with a plain model, with and without markup, and with examples in four languages.
- That a value inside a tag or a comment gives the same text as if it were typed there, on generated sentences, and that pieces meet at every other cut in and around a tag.
- That `<q>` and `</q>` give the same words as « and », on generated sentences.
- That words away from a meeting point, and names inside a value, are left alone.
- That a second pass over the resulting pieces changes nothing, since they have to be read again.
- Spelling out a new word with its capitals, which spaces stay, and which piece gets the new text.
- The rest of reading the rules, including which ones are refused, `only_before`, `allows_elision` and entries with a `*`. So is comparing words whatever their case, apostrophe or hyphen.
- That time grows in step with the text, up to 3 MB under the demo's French rules. That takes about half a second and 300 MB. Time can be quadratic under rules where the same word can elide and then merge again and again. Under such rules, a value of 8,000 words took 4 seconds.

## What's checked at run time
Some indexes and slices, and that the HTML tokenizer only moves forward. A bug there would panic. So it's only tested that `resolve` never panics, and that reading the text ends.
