# Notes

## Rules that must always hold
1. Elision is settled before merging: I get "de l'ami", and never "du ami".
2. A word that I marked as a pronoun never merges, and no word of a protected title ever changes.
3. Nothing elides before a word that I gave a consonant sound, or before one that I listed as blocking elision, such as "hibou", even if it has a vowel sound.
4. My markup all comes back, unchanged and in order, whether or not its tags were balanced. That includes attributes, comments, scripts, style sheets and the fallback in an `<iframe>`, `<noembed>` or `<noframes>`, even if a value is inserted there.
5. A second pass changes nothing, whether it gets the resolved pieces or the whole text as one fixed piece.
6. No meeting point is missed, and nothing else is touched: only the small words that my rules name, and the spaces after them.
7. A value inside a tag or a comment never changes my wording: I get the same text as if I had typed it into the template.
8. Words in and around `<q>` and `</q>` come out as they would with « and ».
9. Whatever a plain value holds, it never adds, removes or breaks a tag or an attribute, or lands in a script, however broken the template. Readers see it as I gave it, apart from the small words that my rules change.
10. A template that was accepted always fills when each name has a plain value.
11. In plain text, I never lose a line ending or a tab that's in a value or right after one.
12. A filled template gives the same text as its pieces would, cut and escaped by hand, apart from the line endings and tabs of rule 11.

## Other rules

### Meeting points
- The first word of a sentence is at a meeting point unless its piece is fixed.
- An empty value in the visible text is skipped, so the words on either side of it meet.
- Two fixed pieces that are given one after the other always meet, even inside a tag.
- A value inside a numbered tag, or inside a tag in a frame's fallback, makes no meeting point. One in a script or a style sheet isn't inside a tag, and nor is one that holds a tag's own `<` or `>`, so those make one: `de {<b>}le port` merges.

### What a word is
- A hyphenated word, an address and a hashtag are each one word, and so are letters that a middle dot or ASCII punctuation joins with no space, apart from a quotation mark, an apostrophe or a `>`. So nothing changes in "prends-le", "example.de", "novel·la", "le(s)" or "oui,de".
- A word that runs on into a `<sup>` or a `<sub>` never changes, so "M<sup>e</sup>" isn't "me".
- Straight and curly apostrophes match each other, and so do plain and non-breaking hyphens. A new word has the one that its rule was written with.
- A character reference is only understood with its semicolon.
- Invisible characters, such as soft hyphens and direction marks, are skipped and kept.

### Quotation marks and line endings
- A straight `"` only opens a quotation if a word comes right after it, and a straight `'` never does. Otherwise they're punctuation, so "de le" before 'ami' gives "du 'ami'".
- A `'` or `’` right after a word is its apostrophe, even if it closes a quotation. So `‘à {lequel}’` doesn't merge.
- A `</q>` with no `<q>` is still a closing quotation mark, and `<q/>` parts words, as other self-closing tags do.
- Unless it parts words in plain text, a single line ending of any kind is a space, and the paragraph separator U+2029 is a blank line.
- In plain text, the spaces between a placeholder and its line ending or tab may be of any kind, may be in marked words, and may have invisible characters among them. A line ending after marked words alone is a space.

### Names and marked words
- A word may elide before a protected title, as in "l'auteur d'Antigone". Only the title's own words are left alone.
- A word that's only partly inside a pronoun or a protected piece never changes, even if that part is just some of a character reference.
- A capitalized word that isn't the first of its inserted value is taken as part of a name, and doesn't change. So "{Jack Ma} a écrit" doesn't become "Jack Mon a écrit", and `{PRÈS DE} {ORLÉANS}` doesn't elide. If a merge leaves it first, it changes at once, as it would on a second pass, so `de {les De Angelis}` gives "des D'Angelis".

### Merges and capitals
- A merged word stands where its first word was, and may then elide or merge again.
- A merge puts the word after it at a meeting point. If that word then changes, the words before it are settled against its new spelling, even if they no longer merge.
- A merged word takes its first word's capitals. After a lone capital, as in "À LE", it's all capitals if the second word was written with several letters, all capitals.
- Whether a stretch between breaks has a lower-case letter, and so is no headline, goes by the text as it was given. The ordinal signs º and ª don't count, so "1º PREMIO" can be in a headline.

### Listed words
- An exception also matches the first part of a compound word, as "haute" does in "Haute-Savoie". A word in `only_before` doesn't match before a hyphen, so it's "cet en-tête" but "s'il/elle".
- An exception matches a word with or without its `<sup>` or `<sub>`, so list "Havre" for "Havre<sup>1</sup>", and "IVe" or "IV" for "IV<sup>e</sup>".
- Only U+00B7 is the middle dot of "l·l" and of the lists. A look-alike, such as the bullet in "el•lipse", parts a compound. A digit isn't a letter there, so "1&1" can't be listed.
- A whole word beats a `*` entry of the same length, and a tie between the two lists of exceptions blocks elision.

### Sounds
- A sound belongs to the word that has the value's first letter or digit. So a value such as "-" or "…" has no word, and "(Ypres)" with a vowel sound still gives "de (Ypres)". If that word began before the value, the sound does nothing, even if more words follow in the value.
- A word keeps its sound when it elides, and a merged word has its first word's sound. So a consonant sound on the "à" of `jusque {à} le port` gives "jusque au port", and one on `beaucoup de {des amis}` still gives "beaucoup d'amis".
- A fixed piece isn't a value, but if it's given a sound, that works as a value's does.

### Reading a template
- A refusal's position counts Unicode code points, so an accent that's encoded separately counts as one.
- Marked words are the template's own text, so in HTML they may hold tags and references, as in `{protected:Le <i>Monde</i>}`. They have to start and end in visible text, and can't end partway through a tag or a reference.
- After an `&` and any letters or digits, a placeholder is taken to complete a reference, whether or not one starts that way. So `R&D{x}` is refused, and `R&amp;D{x}` isn't.
- A placeholder is taken to complete a tag if that could be a numbered one, as in `<1{x}`. In a `<noscript>`, so is one in an attribute, right after a `<` or a `</` and any letters, since a value could make `</noscript` of them.
- A placeholder is refused in the quoted value of an end tag, which a browser drops.
- If a placeholder comes before an address's colon, as in `href="{base}javascript:{x}"`, a value supplies the address, so it's accepted even though that value could be empty.
- The `encoding` of MathML's `<annotation-xml>` counts as code, since it decides how the tags after it are read.

### Trusted markup
- A numbered tag has to be closed too, by its own end tag or by `</>`. So does an element whose end tag HTML lets you leave out, such as `<p>`.
- Markup isn't whole if it would end a `<title>`, a `<textarea>`, an `<svg>` or a `<math>` that the template put it in. So inside `<svg>` it can't have a tag such as `<b>`.
- `<script/>` and `<title/>` aren't whole, since HTML leaves them open. Nor are `<select/>`, `<template/>` and `<noscript/>`, or a `<b/>` in the HTML inside SVG or MathML.
