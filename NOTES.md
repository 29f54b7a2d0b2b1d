# Notes

## Open questions about the spec
None.

## Rules that must always hold
1. Elision is settled before merging: I get "de l'ami", and never "du ami".
2. A word that I marked as a pronoun never merges, and no word of a protected title ever changes.
3. A word that I listed as blocking elision, such as "hibou", is never elided before, even if it has a vowel sound.
4. My tags all come back, unchanged and in order, so balanced tags stay balanced.
5. A second pass changes nothing, whether it gets the resolved pieces or the whole text as one fixed piece.
6. No meeting point is missed, and nothing else is touched: only the small words that my rules name, and the spaces after them.
7. A value inside a tag or a comment never changes my wording: I get the same text as if I had typed it into the template.
8. Words in and around `<q>` and `</q>` come out as they would with « and ».
9. Whatever a plain value holds, it never adds, removes or breaks a tag or an attribute, or lands in a script, however broken the template. Readers see it as I gave it, apart from the small words that my rules change.
10. A filled template gives the same text as its pieces would, cut and escaped by hand, apart from the line endings and tabs of rule 14.
11. A template that was accepted always fills when each name has a plain value.
12. Nothing elides before a word that I gave a consonant sound.
13. A sentence in which no value has a sound comes out as it did before there were sounds, apart from rule 14, words with "l·l", and a lone capital that elides outside a headline.
14. In plain text, I never lose a line ending or a tab that's in a value or right after one.

## Other rules
- A meeting point is a place where two pieces meet, and not every pair of words. So `de le {ami}` and `de {le ami}` are both fixed, while "Merci de le dire" in the middle of a template is left as its author wrote it.
- Tags that weren't balanced to begin with come back as they were given.
- A word may elide before a protected title, as in "l'auteur d'Antigone". Only the title's own words are left alone.
- A capitalized word that isn't the first of its inserted value is taken as part of a name, and doesn't change unless a merge leaves it first. So "{Jack Ma} a écrit" doesn't become "Jack Mon a écrit". That goes for a word in capitals too, so `{PRÈS DE} {ORLÉANS}` doesn't elide.
- The second pass wins over a name inside a value. In `de {les De Angelis}`, the merge leaves "De" first, where a second pass would elide it. So it elides at once, and gives "des D'Angelis".
- A word that's only partly inside a pronoun or a protected piece never changes, even if that part is just some of a character reference.
- The first word of a sentence is at a meeting point unless its piece is fixed.
- An empty value in the visible text is skipped, so the words on either side of it meet.
- Two fixed pieces that are given one after the other always meet, even inside a tag.
- A value that holds a tag's own `<` or `>` isn't inside that tag. So `de {<b>}le port` still merges, as it does at an empty value beside the tag.
- A value inside a numbered tag, or inside a tag in a frame's fallback, makes no meeting point either. One in a script or a style sheet isn't inside a tag, so it makes one.
- A hyphenated word, an address and a hashtag are each one word, and so are letters that a middle dot or ASCII punctuation joins with no space, apart from a quotation mark, an apostrophe or a `>`. So nothing changes in "prends-le", "example.de", "novel·la", "le(s)" or "oui,de".
- An exception also matches the first part of a compound word, as "haute" does in "Haute-Savoie". A word in `only_before` doesn't match before a hyphen, so it's "cet en-tête" but "s'il/elle".
- Only U+00B7 is the middle dot of "l·l" and of the lists. A look-alike, such as the bullet in "el•lipse", parts a compound. A digit isn't a letter there, so "1&1" can't be listed.
- A word that runs on into a `<sup>` or a `<sub>` never changes, so "M<sup>e</sup>" isn't "me". An exception matches it with or without that part, so list "Havre" for "Havre<sup>1</sup>", and "IVe" or "IV" for "IV<sup>e</sup>".
- A whole word beats a `*` entry of the same length, and a tie between the two lists of exceptions blocks elision.
- Straight and curly apostrophes match each other, and so do plain and non-breaking hyphens. A new word has the one that its rule was written with.
- A merged word stands where its first word was, and may then elide or merge again. Tags that held only the second word are kept, empty.
- A merge puts the word after it at a meeting point. If that word then changes, the words before it are settled against its new spelling, even if they no longer merge.
- A merged word takes its first word's capitals. After a lone capital, as in "À LE", it's all capitals if the second word was written with several letters, all capitals.
- Whether a stretch has a lower-case letter goes by the text as it was given. The ordinal signs º and ª don't count, so "1º PREMIO" can be in a headline.
- Words don't merge across a quotation mark, since "de « Le Monde »" quotes the name as it is.
- A `</q>` with no `<q>` is still a closing quotation mark, and `<q/>` parts words, as other self-closing tags do.
- A straight `"` only opens a quotation if a word comes right after it, and a straight `'` never does. Otherwise they're punctuation, so "de le" before 'ami' gives "du 'ami'".
- A `'` or `’` right after a word is its apostrophe, even if it closes a quotation. So `‘à {lequel}’` doesn't merge.
- In plain text, the spaces between a placeholder and its line ending or tab may be of any kind, may be in marked words, and may have invisible characters among them. A line ending after marked words alone is a space.
- Unless it parts words in plain text, a single line ending of any kind is a space, and the paragraph separator U+2029 is a blank line. Invisible characters, such as soft hyphens and direction marks, are skipped and kept.
- Attributes, comments, scripts, style sheets and the fallback in an `<iframe>`, `<noembed>` or `<noframes>` are never changed, even if a value is inserted there.
- A character reference is only understood with its semicolon.
- A refusal's position counts Unicode code points, so an accent that's encoded separately counts as one.
- Marked words are the template's own text, so in HTML they may hold tags and references, as in `{protected:Le <i>Monde</i>}`. They have to start and end in visible text, and can't end partway through a tag or a reference.
- After an `&` and any letters or digits, a placeholder is taken to complete a reference, whether or not one starts that way. So `R&D{x}` is refused, and `R&amp;D{x}` isn't. Numbered tags count as tags, so `<1{x}` is refused too.
- A placeholder is refused in `<xmp>`, `<plaintext>` and CDATA, where readers would see `&lt;` for a value's `<`. It's also refused in the quoted value of an end tag or of a tag that never ends, which a browser drops.
- If a placeholder comes before an address's colon, as in `href="{base}javascript:{x}"`, a value supplies the address, so it's accepted even though that value could be empty.
- The text of a `<title>` or a `<textarea>` is visible text.
- The `encoding` of MathML's `<annotation-xml>` counts as code, since it decides how the tags after it are read.
- In trusted markup, a numbered tag has to be closed too, by its own end tag or by `</>`. So does an element whose end tag HTML lets you leave out, such as `<p>`.
- Trusted markup isn't whole if it would end a `<title>`, a `<textarea>`, an `<svg>` or a `<math>` that the template put it in. So inside `<svg>` it can't have a tag such as `<b>`. `<script/>` and `<title/>` aren't whole either, since HTML leaves them open. Nor are `<select/>`, `<template/>` and `<noscript/>`, or a `<b/>` in the HTML inside SVG or MathML.
- In a `<noscript>`, a placeholder in an attribute is refused right after a `<` or a `</` and any letters, since a value could make `</noscript` of them.
- A sound belongs to the word that has the value's first letter or digit. So a value such as "-" or "…" has no word, and "(Ypres)" with a vowel sound still gives "de (Ypres)".
- A name that has to go both ways, such as "Hollande", should be left out of `blocks_elision`, and given a consonant sound where it needs one.
- If a value starts by continuing a word, its sound does nothing, even if more words follow in it.
- A word keeps its sound when it elides, and a merged word has its first word's sound. So a consonant sound on the "à" of `jusque {à} le port` gives "jusque au port", and one on `beaucoup de {des amis}` still gives "beaucoup d'amis".
- A fixed piece isn't a value, but if it's given a sound, that works as a value's does.
