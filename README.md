# elision
Fixes the small words around inserted values in French and similar languages. A template that puts "de" before a place gets "de Paris", "d'Orléans", "du Havre" or "des Alpes", with its formatting tags intact.

Add it to a Stet project with `stet add DIR local/elision`, where DIR is this folder.

    import local/elision { Elision, Merge, Rules, Template, Value }

    fn main() {
      french = Rules.new(
        vowels: "aeiouh",
        elisions: [Elision { word: "de", becomes: "d'" }, Elision { word: "le", becomes: "l'" }],
        merges: [Merge { first: "de", second: "le", becomes: "du" }],
        blocks_elision: ["hibou*", "Havre"],
      )

      // Prints "près d'<b>Orléans</b>", "près du <b>Havre</b>" and "près d'<b>A &amp; B</b>".
      near = Template.html(`près de <b>{lieu}</b>`)
      for place in ["Orléans", "Le Havre", "A & B"] {
        Console.print(elision.fill(near, Map.of_pairs([("lieu", Value { text: place })]), french))
      }
    }

demo/main.stet is a longer program, and demo/french.stet has fuller French rules to start from.

## Templates
Read a template once, with `Template.html(text)` or `Template.plain_text(text)`. Then `fill(template, values, rules)` returns its text for each Map from names to values. In Stet code, write a template in backticks, since braces in quotes interpolate.

| Write | For |
|-|-|
| `{nom}` | A placeholder. A name has ASCII letters, digits and `_`, and case matters. It may recur |
| `{pronoun:le}` | The template's own words, which may elide but never merge |
| `{protected:Le Monde}` | The template's own words, which never change |
| `{{` and `}}` | Literal braces. Any other brace is refused |

`template.names()` lists the names, each once, in order of first use. A template that's refused fails with a `TemplateError`, which has the first `fault`, and the `position` of its brace in characters from 1.

Small words are only fixed beside a value or marked words, as they are where [pieces](#pieces) meet. So write the full forms there, "de le {x}" and not "du {x}".

### Values
| Value | What it is |
|-|-|
| `Value { text }` | Plain text, which readers see as you gave it. Its braces are just characters |
| `Value { text, mark: :pronoun }` | Its words may elide, but never merge |
| `Value { text, mark: :protected }` | A title or a person's name, whose words never change |
| `Value { text, is_trusted_markup: true }` | HTML that goes in unescaped, with any mark. Never use it for what your users wrote |
| `Value { text, sound: :consonant }` | Any of those, with the [sound](#sounds) that it starts with: `:vowel` or `:consonant` |

Unused values are ignored. If a value is missing or isn't allowed, `fill` fails with a `FillError`, which has the `name` of the first such placeholder and a `reason`.

### HTML templates
- **A placeholder may stand in visible text, or in an attribute's quoted value,** where it makes no meeting point. Marked words may stand only in visible text.
- **Both are refused anywhere else:** elsewhere in a tag, in a comment, script, style sheet or frame's fallback, in an attribute that holds code (`on…`, `style`, `srcdoc`), in an `href`, `xlink:href`, `src`, `action` or `formaction` that the template starts with `javascript:`, however it's spelled, or where they could complete a tag or a reference, as in `<{x}>` and `&{x};`. They're also refused in a tag that never ends, and in `<xmp>`, `<plaintext>` and CDATA, where nothing can be escaped.
- **Both are refused wherever [broken markup](#broken-markup) leaves it unsure** how a browser reads them.
- **A plain value's `&`, `<` and `>` are escaped,** and in an attribute so are `"` and `'`. Nothing else is, so a browser treats its spaces, line endings and NULs as it does any others.
- **An address that a value supplies is yours to check.** `<a href="{url}">` takes `javascript:…` like any other value, and nothing is percent-encoded. The same goes for a value in a `data:` address, and in a framework's attributes, such as `@click`: both are accepted, and can run code. So is a `javascript:` address in an attribute that isn't named above, such as an `<object>`'s `data`.
- **Trusted markup only goes into visible text, and must be whole.** It closes, in order, just the elements that it opens, and ends where a placeholder could stand in visible text. Self-closing tags, and those such as `<br>`, need no closing.
- **The template itself is trusted.** Its own markup comes back as it was written, scripts included.

### Broken markup
What's open around a `<script>`, `<style>`, `<title>`, `<textarea>`, `<xmp>`, `<plaintext>`, `<iframe>`, `<noembed>`, `<noframes>` or CDATA section decides whether a browser finds tags in it. That's taken to be unsure:
- For the rest of the template, once SVG or MathML is broken. That's by an end tag that closes nothing in it, as in `<div><svg></div>`, or by HTML where it can't stand, as in `<svg><p>`. An unclosed `<path>` is fine.
- For the rest of the template, once the HTML inside SVG or MathML isn't closed in order, even where HTML lets you leave out `</li>`. The same goes for a form in a form there, a link in an SVG link, and a table that's misbuilt, is between another's cells, or is in a `<template>` that has rows with no `<table>`.
- For the rest of the template, after a `<frameset>`, a `<noscript>` in another, a form's field, a table or a `<template>` in the SVG or MathML of a `<select>`, or a `<select>`, `<template>` and `<noscript>` that overlap.
- Inside a `<select>`, apart from a script, and inside a `<template>` that starts with `<col>`. CDATA is also unsure in the HTML inside SVG or MathML.

Placeholders are still accepted there, until one of those elements has a `<` before its end tag, or CDATA has a `>` before its `]]>`. **Every placeholder after that is refused,** with the fault `after_broken_markup`. So is every one after a `</noscript>` that's inside an attribute, a comment or one of those elements, since a browser that runs scripts ends the `<noscript>` there.

A template is read as if it stood in a page's body, and trusted markup is only checked for being whole.

### Plain-text templates
Nothing is markup and nothing is escaped, so `<stdin>` and `&amp;` are just characters, in the template and in values. The wording is what an HTML template showing the same characters would give, apart from line endings and tabs. Trusted markup isn't allowed.

**A line ending or a tab parts words as `<br>` does, if it's in a value or follows a placeholder** with only spaces between, even when the value is empty. So you never lose one of those. Any other is a space, so that a sentence which you wrapped just before a value is still fixed, and **it can be lost**: `de⏎{x}` with "Anne" gives "d'Anne", and so does a tab there.

## Pieces
If you cut and escape a sentence yourself, as in `[:fixed("près de "), :inserted(place)]`, `resolve(pieces, rules)` returns the text. `resolve_pieces` returns the same pieces with their new text. Neither can fail.

| Piece | What it's for | Its words |
|-|-|-|
| `:fixed(text)` | The template's own text | Elide and merge |
| `:inserted(text)` | A value | Elide and merge |
| `:pronoun(text)` | The "le" in "merci de le dire" | Elide, and never merge |
| `:protected(text)` | A title or a person's name, as in "de Les Misérables" | Never change |

- **Only the words where pieces meet are fixed.** The first or last word of a piece may elide, or merge into the word before it, and so may a word that a merge leaves first. The rest stays as it was written.
- **A value wholly inside a tag or a comment makes no meeting point,** whatever its kind. It's as if you had typed it into the template, so `Merci de <a href="{url}">le signaler</a>` stays as written. So does `de <a href="{url}">le port</a>`, where you should write "du".
- **Mark a person's name as protected.** Its first word is at a meeting point like any other, so `de {De Angelis}` gives "de D'Angelis" if it's only inserted.
- **Write the full forms where pieces meet,** "de le" and not "du" or "de l'". A word is never expanded again.
- **Every piece is HTML, and nothing is escaped for you.** Escape an untrusted value before you insert it. References such as `&nbsp;` and `&Eacute;` are understood.
- Words meet across inline tags, unknown tags, comments and numbered tags such as `<0>`. They don't meet across `<br>`, a block, an image, a blank line or punctuation. Elision also reaches past an opening quotation mark, as in "d'« Antigone »", though nothing merges across one.
- `<q>` and `</q>` count as « and », in either case and with any attributes. So `de <q>{Le Monde}</q>` stays as written, while `de <cite>{Le Monde}</cite>` merges.

## Sounds
Spelling doesn't always show how a value starts. With a sound, `Avis de {x}` gives "Avis de Harry" and "Avis d'Ypres".

| Sound | What it says of the value's first word |
|-|-|
| `:vowel` | It starts with a vowel, however it's spelled. A rule with `only_before` still needs one of its words, and **`blocks_elision` still blocks it** |
| `:consonant` | Nothing elides before it. The words before it merge as they would before any consonant |
| `none`, the default | Its spelling and your rules decide |

A sound says nothing of the value's later words, or of the same word elsewhere. It does nothing if the value has no word, is inside a tag, or continues a word that began before it. Whatever parts two words still parts them, and a template's marked words take no sound.

With pieces, put each in a `SoundedPiece`, and call `resolve_sounded` or `resolve_sounded_pieces`:

    elision.resolve_sounded([
      SoundedPiece { piece: :fixed("Avis de ") },
      SoundedPiece { piece: :inserted("Harry"), sound: :consonant },
    ], french)

`resolve_sounded_pieces` returns the pieces with their sounds, so a second pass changes nothing. A piece whose text has changed loses its sound if it has no word that the sound belongs to, as when "Le Havre" has become "Havre".

## Rules
Each argument of `Rules.new` is optional. It fails with a `RuleError` if a rule isn't made of single words or can't work, as when a word would elide twice. Words match in any case, and the new spelling takes the old one's capitals.

| Argument | What it lists |
|-|-|
| `vowels` | The letters that words elide before. Each stands for its accented forms too |
| `elisions` | `Elision { word, becomes }`. The space goes if `becomes` ends in an apostrophe, so "ce" can become "cet" too. With `only_before: ["il", "ils"]`, it applies before those words instead of before vowels |
| `merges` | `Merge { first, second, becomes }`. `second` may be elided, as in Italian's "di" and "l'" |
| `blocks_elision` | Words that nothing elides before. `"haut*"` is any word that starts with "haut" |
| `allows_elision` | Words that count as starting with a vowel, such as "Yves". If a word is in both lists, the longer entry decides |

A word in `blocks_elision`, `allows_elision` or `only_before` may have a middle dot or an `&` between letters, as in "il·lusió", "il·l*" and "H&M". The dot of "l·l" is part of the spelling, so the entry "el" doesn't match "el·lipse". Any other parts a compound, so "il" matches "il·elle".

Where several elisions or merges fit, the first one listed applies.

**A lone capital that elides only goes to all capitals in a headline,** as in Italian's "VITA ED OPERE". The next word has to be several letters, all capitals, and there can be no lower-case letter in the visible text between the nearest breaks on either side, such as `<br>`, a block or a blank line. So it's "Ed ENI ha risposto." That's a guess: "E ENI?" on its own gives "ED ENI?", and a headline with one lower-case letter in it gets "Ed". A merge looks only at its own two words.

**Rules must be trusted,** so don't take them from your program's users. Under rules that elide and merge one word again and again, time is quadratic in the length of the text.

## What's proved
These hold for any rules, templates, values and pieces, whenever the call returns.

**The proofs start from the text as it was read, and reading it is only tested.** That means telling markup from words, finding the meeting points and what parts two words, and deciding what's a letter and which spellings are the same word. The proofs also assume the claims of Stet's `std`, `html` and `unicode`.

Of a template that was accepted (elision.stet, src/template.stet and src/escaping.stet):
- It fills whenever each of its names has a plain value, and never when one has no value. A failure names the first placeholder that can't be filled.
- Its list of names has just those of its placeholders, each once.
- Each placeholder becomes one piece, with its value's mark and sound. The template's own pieces have no sound. That `fill` returns what these pieces resolve to is only tested.
- In HTML, a plain value is written with no `<` or `>`, and in an attribute with no quotes. In plain text, it's written with none apart from those of the `<br>` that parts words. That each line ending gets one is only tested. Finding where a placeholder stands is only tested, so **it isn't proved that a value can't end up in a script or a tag.**
- Trusted markup is refused unless it was found to be whole, and to be in an HTML template's visible text.

Of the text that comes back from pieces, with or without sounds (elision.stet and src/rewrite.stet):
- All the markup comes back unchanged and in order, and each piece keeps its mark.
- The only characters that change are those of small words that the rules name, and the spaces after them.
- No word changes if any of it is in a protected piece. No word merges if any of it is in a pronoun.
- A word's new spelling is written where the word began, and nothing is left of the old one.
- A text that's passed back as one fixed piece, with no sound, doesn't change. Passed back as a value it may, since its marks and sounds are gone.
- If no piece has a sound, `resolve_sounded` gives the same text as `resolve`.

Of which words elide and merge, leaving aside their capitals and spaces (src/settle.stet and src/sounds.stet):
- Each word is either left alone, or elided or merged by one of your rules. None is lost or moved, and where several rules fit, the first applies.
- Elision comes before merging, so "de le ami" never gives "du ami". A rule may still merge the elided form, as Italian's does for "di l'".
- Nothing elides before a word that's in `blocks_elision` without a `*`, even if it has a vowel sound.
- A piece's sound goes to its first word and no other, and nothing elides before a word that has a consonant sound.
- No rule is left unapplied at a meeting point, unless a mark forbids it or the word is taken for part of a name.
- Applying the rules always ends, even if one rule's result is another's input.

When `Rules.new` accepts the rules, it keeps every elision and merge in order, with the words that it changes and what they become. It also keeps every blocking word that has no `*`. That it keeps your vowels and the other lists is only tested.

## What's only tested
- Reading a template: its braces, the order of its names, where a placeholder may stand, and which fault comes first. So is telling whether trusted markup is whole.
- That a placeholder is refused in a `javascript:` address, on generated spellings of one.
- That a plain value never adds, removes or breaks a tag or an attribute, and is seen as it was given. That's checked with the `html` package's tokenizer, on generated templates with broken markup.
- That a plain value never lands in a script or a tag, however broken the template, and that well-formed ones are accepted. That's checked on generated HTML, SVG and MathML, against a plain model of the standard's parser. No browser is run.
- That a filled HTML template gives the same text as its pieces would, cut and escaped by hand, and that plain text is worded like HTML with a `<br>` where it parts words, on generated templates.
- That plain text never loses a line ending or a tab that's in a value or right after one, on generated templates.
- That time grows in step with the template and the result. Reading and filling one with 100,000 names takes about a third of a second and 330 MB.
- Telling markup from text, and that a new spelling never makes or breaks a tag. On generated sentences with broken markup and tangled rules, a second reader finds the same tags, numbered tags, comments, scripts and invisible characters, in the same order.
- Splitting the text into words, and finding the meeting points, quotation marks and breaks. That's compared with a plain model, with and without markup, and with examples in four languages.
- That a value inside a tag or a comment gives the same text as if it were typed there, on generated sentences, and that pieces meet at every other cut in and around a tag.
- That `<q>` and `</q>` give the same words as « and », on generated sentences.
- That sentences with sounds agree with the plain model, and that the sound of a value inside a tag changes nothing, on generated sentences.
- That words away from a meeting point, and names inside a value, are left alone.
- That a second pass over the resulting pieces changes nothing, since they have to be read again. So is which pieces come back with their sounds.
- Spelling out a new word with its capitals, telling a headline from a sentence, which spaces stay, and which piece gets the new text.
- The rest of reading the rules, including which ones are refused, `vowels`, `only_before`, `allows_elision` and entries with a `*`. So is comparing words whatever their case, apostrophe or hyphen.
- That time grows in step with the text, up to 3 MB under the demo's French rules. That takes about half a second and 300 MB. Time can be quadratic under rules where the same word can elide and then merge again and again. Under such rules, a value of 8,000 words took 4 seconds.

## What's checked at run time
Some indexes and slices, and that the HTML tokenizer only moves forward. A bug there would panic. So it's only tested that `resolve`, `fill` and reading a template never panic, and that reading the text ends.
