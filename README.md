# elision
This Stet package fixes the small words around inserted values in French and similar languages. A template that puts "de" before a place needs "de Paris", "d'Orléans", "du Havre" or "des Alpes", depending on the place. You give the package your language's rules, and it chooses the right form and leaves your formatting tags intact.

It makes two kinds of change. A word *elides* when it changes before a vowel, as "de" does in "d'Orléans". Two words *merge* when they become one, as "de le" becomes "du".

## Filling a template
Add the package to your project with `stet add DIR local/elision`, where DIR is this folder. This program then runs as it is:

    import local/elision { Elision, Merge, Rules, Template, Value }

    fn main() {
      french = Rules.new(
        vowels: "aeiouh",
        elisions: [Elision { word: "de", becomes: "d'" }, Elision { word: "le", becomes: "l'" }],
        merges: [Merge { first: "de", second: "le", becomes: "du" }],
        blocks_elision: ["hibou*", "Havre"],
      )

      near = Template.html(`près de <b>{lieu}</b>`)
      for place in ["Paris", "Orléans", "Le Havre", "A & B"] {
        Console.print(elision.fill(near, Map.of_pairs([("lieu", Value { text: place })]), french))
      }
    }

It prints:

    près de <b>Paris</b>
    près d'<b>Orléans</b>
    près du <b>Havre</b>
    près d'<b>A &amp; B</b>

Build the rules once, and read each template once, with `Template.html` or `Template.plain_text`. Then call `fill` with a Map from names to values as often as you like. demo/main.stet is a longer program, and demo/french.stet has fuller French rules to start from.

Always write the full forms beside a value, as in `de le {x}`, and mark people's names as protected. [Limits](#limits) says why, and what else to watch for.

### Writing a template
In Stet code, write a template in backticks, since braces in quotes interpolate.

| Write | For |
|-|-|
| `{nom}` | A placeholder. Its name has ASCII letters, digits and `_`, and case matters. A name may be used more than once. |
| `{pronoun:le}` | The template's own words, which may elide but never merge, as in "merci de le dire". |
| `{protected:Le Monde}` | The template's own words, which never change. |
| `{{` and `}}` | Literal braces. Any other brace is refused. |

`template.names()` lists the names, each once, in order of first use. If a template is refused, reading it fails with a `TemplateError`. That has the first `fault`, and the `position` of its brace in characters from 1.

### Giving values
| Value | What it is |
|-|-|
| `Value { text }` | A plain value, which readers see as you gave it. Its braces are just characters. |
| `Value { text, mark: :pronoun }` | A value whose words may elide, but never merge. |
| `Value { text, mark: :protected }` | A title or a person's name, whose words never change. |
| `Value { text, is_trusted_markup: true }` | HTML that goes in unescaped, with any mark. Never use it for what your users wrote. |
| `Value { text, sound: :consonant }` | Any of those, with the [sound](#sounds) that it starts with. |

Unused values are ignored. If a value is missing or isn't allowed, `fill` fails with a `FillError`. That has the `name` of the first such placeholder, and a `reason`.

### HTML templates
A placeholder may stand in visible text or in an attribute's quoted value. Marked words may stand only in visible text. Both are refused in places such as a script or a comment, which [Rare markup](#rare-markup) lists.

A plain value's `&`, `<` and `>` are escaped, and in an attribute so are `"` and `'`. Nothing else is, so a browser treats its spaces, line endings and NULs as it does any others.

Trusted markup only goes into visible text, and it must be whole. That means that it closes, in order, just the elements that it opens, and ends where a placeholder could stand in visible text. Self-closing tags, and those such as `<br>`, need no closing.

### Plain-text templates
Nothing is markup and nothing is escaped, so `<stdin>` and `&amp;` are just characters, in the template and in values. Trusted markup isn't allowed.

The wording is what an HTML template showing the same characters would give, apart from line endings and tabs. One of those parts words as `<br>` does if it's in a value, or if it follows a placeholder with only spaces between, even when the value is empty. Any other counts as a space, so a sentence that you wrapped just before a value is still fixed.

## Sounds
Spelling doesn't always show how a value starts, so a value can say how its first word sounds. That's how `Avis de {x}` gives "Avis de Harry" and "Avis d'Ypres".

| Sound | What it says of the value's first word |
|-|-|
| `:vowel` | It starts with a vowel, however it's spelled. A rule with `only_before` still needs one of its words, and `blocks_elision` still blocks it. |
| `:consonant` | Nothing elides before it. The words before it merge as they would before any consonant. |
| `none`, the default | Its spelling and your rules decide. |

A sound says nothing of the value's later words, or of the same word elsewhere. It does nothing if the value has no word, is inside a tag, or continues a word that began before it. Whatever parts two words still parts them, and a template's marked words take no sound.

## Rules
Each argument of `Rules.new` is optional. It fails with a `RuleError` if a rule isn't made of single words or can't work, as when a word would elide twice.

| Argument | What it lists |
|-|-|
| `vowels` | The letters that words elide before. Each stands for its accented forms too. |
| `elisions` | Each `Elision { word, becomes }`. The space goes only if `becomes` ends in an apostrophe, so "ce" can become "cet" too. With `only_before: ["il", "ils"]`, it applies before those words instead of before vowels. |
| `merges` | Each `Merge { first, second, becomes }`. `second` may be elided, as in Italian's "di" and "l'". |
| `blocks_elision` | The words that nothing elides before. `"haut*"` is any word that starts with "haut". |
| `allows_elision` | The words that count as starting with a vowel, such as "Yves". If a word is in both lists, the longer entry decides. |

Elision is settled before merging, so "de le ami" becomes "de l'ami". Where several elisions or merges fit, the first one listed applies.

Words match in any case, and the new spelling takes the old one's capitals. A lone capital that elides only goes to all capitals in a headline, as in Italian's "VITA ED OPERE". For that, the next word has to be several letters, all capitals, and the visible text between the nearest breaks can have no lower-case letter. So it's "Ed ENI ha risposto." A merge looks only at its own two words.

A word in `blocks_elision`, `allows_elision` or `only_before` may have a middle dot or an `&` between letters, as in "il·lusió", "il·l*" and "H&M". The dot of "l·l" is part of the spelling, so the entry "el" doesn't match "el·lipse". Any other dot or `&` parts a compound, so "il" matches "il·elle".

## Which words change
A sentence is made of pieces: the template's own text, its marked words and the values. Only the words where two pieces meet are fixed. The first or last word of a piece may elide, or merge into the word before it, and so may a word that a merge leaves first. The rest stays as it was written.

Words meet across inline tags, unknown tags, comments and numbered tags such as `<0>`. They don't meet across punctuation, or across a break such as `<br>`, a block, an image or a blank line. Character references such as `&nbsp;` and `&Eacute;` are understood.

Elision also reaches past an opening quotation mark, as in "d'« Antigone »", though nothing merges across one. `<q>` and `</q>` count as « and », in either case and with any attributes. So with "Le Monde", `de <q>{x}</q>` stays as written, while `de <cite>{x}</cite>` merges.

A value of any kind that's wholly inside a tag or a comment makes no meeting point. It's as if you had typed it into the template, so `Merci de <a href="{url}">le signaler</a>` stays as written.

## Resolving your own pieces
If you cut a sentence yourself, as in `[:fixed("près de "), :inserted(place)]`, `resolve(pieces, rules)` returns its text. `resolve_pieces` returns the same pieces with their new text. Neither can fail. Every piece is HTML and **nothing is escaped for you,** so escape an untrusted value before you insert it.

| Piece | What it's for | What its words do |
|-|-|-|
| `:fixed(text)` | The template's own text | They elide and merge. |
| `:inserted(text)` | A value | They elide and merge. |
| `:pronoun(text)` | The "le" in "merci de le dire" | They elide, and never merge. |
| `:protected(text)` | A title or a person's name | They never change. |

To give sounds, put each piece in a `SoundedPiece`, and call `resolve_sounded` or `resolve_sounded_pieces`:

    elision.resolve_sounded([
      SoundedPiece { piece: :fixed("Avis de ") },
      SoundedPiece { piece: :inserted("Harry"), sound: :consonant },
    ], french)

`resolve_sounded_pieces` returns the pieces with their sounds, so a second pass changes nothing. A piece whose text has changed loses its sound if it has no word that the sound belongs to, as when "Le Havre" has become "Havre".

## Limits
These examples use the demo's French rules, unless they name another language.

### In a template's wording
- **A short form is never reopened.** `du {x}` gives "du ami", and `d'{x}` gives "d'Paris". Write the full forms, `de le {x}` and `de {x}`.
- **A symbol before a value keeps the full form.** `à le #{x}` gives "à le #12", and `de le ({x})` gives "de le (chat)". Put the symbol in the value, which gives "au #12".
- **A break only stops the elision.** `de le<br>{x}` gives `du<br>ami`. Put the break before the small words.
- **Words that only meet beside an attribute's value aren't fixed.** `de <a href="{url}">le port</a>` stays as written, so write "du" there yourself.
- **Plain text can lose a line ending or a tab that comes before a value.** If one stands between "de" and `{x}`, "Anne" gives "d'Anne" on one line. To keep it, put it in the value.

### In values
- **A name can be taken for a small word.** `de {x}` with "De Angelis" gives "de D'Angelis", and `{p} {n} a écrit` with "Jack" and "Ma" gives "Jack Mon a écrit". Mark a person's name as protected.
- **A result that's used as a value has lost its sounds and marks.** If you put "de Harry" into `Avis {x}`, you get "Avis d'Harry". Mark the result as protected.

### In markup
Markup isn't judged by how it will look.
- **An attribute is never reworded, even if people read it.** `<img alt="Photo de le {x}">` keeps "de le chat". Fill that text first as a plain-text template, and use the result as the attribute's value.
- **The text of a `<textarea>` or a `<title>` counts as visible,** so a form's "De Angelis" becomes "D'Angelis". Mark a field's value as protected.
- **Hidden text counts as visible too.** `de <span hidden>{x}</span>Paris` with "Anne" shows "d'Paris". Don't put hidden text right after a small word.
- **A merge can leave a tag empty.** `de <a href="/x">{x}</a>` with "lequel" gives `duquel<a href="/x"></a>`. Put both words inside the link.
- **Trusted `<b/>` counts as whole,** though a browser leaves that `<b>` open. Write `<b></b>`.
- **A few valid templates are refused,** such as one that leaves out a `</li>` in SVG's HTML and later has a script with a `<` in it. Close every element. [Broken markup](#broken-markup) has the details.

### In rules
- **The demo's French rules list only a sample of the words with an aspirated h,** so they give "l'homard". Add the words that you need to `blocks_elision`, or give such a value a consonant sound.
- **An exception needs its accents.** "héros" is listed, so you get "du HÉROS" but "de l'HEROS". List each spelling that you expect.
- **A blocking word blocks every rule, even if it has a vowel sound.** Catalan wants "la universitat" but "d'universitat", and listing the word gives "de universitat". Leave a word that has to go both ways out of `blocks_elision`, and give it a consonant sound where it needs one.
- **Telling a headline from a sentence is a guess.** Two lone capitals in a row don't show one, so Portuguese gets "VOU Ao PORTO" and Italian gets "VITA Ed AD ENI". A headline with one lower-case letter in it also gets "Ed", while "E ENI?" on its own gives "ED ENI?". For a headline, fill it in ordinary case and put it in capitals afterward, as with CSS.

### In what you have to trust
- **An address that a value supplies is yours to check.** `<a href="{url}">` takes `javascript:…` like any other value, and nothing is percent-encoded.
- **Some other attributes take a value and can run it as code.** Those include a `data:` address, a framework's attributes such as `@click`, and a `javascript:` address in an attribute that [Rare markup](#rare-markup) doesn't name, such as an `<object>`'s `data`. Keep your users' text out of them.
- **Templates and trusted markup must not come from your users.** A template's own markup comes back as it was written, scripts included, and trusted markup is only checked for being whole. A template is read as if it stood in a page's body, so use its result there.
- **Rules must not come from your users either.** If the same word can elide and then merge again and again, time is quadratic in the length of the text. Under such rules, a value of 8,000 words took 4 seconds.

## What's proved and what's only tested
What's proved holds for any rules, templates, values and pieces, whenever the call returns. It assumes the claims of Stet's `std`, `html` and `unicode` packages.

**The proofs start from the text as it was read, and reading it is only tested.** That means telling markup from words, finding the meeting points, quotation marks and breaks, and deciding what's a letter and which spellings are the same word. The tests compare that with a plain model, with and without markup and sounds, and with examples in four languages.

**The proofs about wording are about pieces.** It's proved that each placeholder becomes one piece, with its value's mark and sound, and that the template's own pieces have no sound. It's only tested that `fill` returns what those pieces resolve to. The tests cut and escape generated templates by hand, and compare plain text with HTML that has a `<br>` where it parts words.

### A template that was accepted fills
It's proved that it fills whenever each name has a plain value, and never when one has no value. A failure names the first placeholder that can't be filled, and `names()` has just the names of its placeholders, each once.

Reading its braces, the order of its names and which fault comes first are only tested.

### A plain value can't add markup
It's proved that in HTML a plain value is written with no `<` or `>`, and in an attribute with no quotes. In plain text it has none apart from those of the hidden `<br>` that parts words. It's also proved that trusted markup is refused unless it was found to be whole, and to be in an HTML template's visible text.

Finding where a placeholder stands is only tested, so **it isn't proved that a value can't end up in a script or a tag.** Telling whether trusted markup is whole is only tested too. On generated templates, broken or not, the tests check that a plain value changes no tag or attribute, lands in no script and is seen as it was given. They also check that well-formed templates are accepted, and that a `javascript:` address is refused in its many spellings. They use the `html` package's tokenizer and a plain model of the standard's parser, and no browser is run.

### Your markup comes back unchanged
It's proved that all that was read as markup comes back unchanged and in order, and that each piece keeps its mark.

It's only tested that a new spelling never makes or breaks a tag. On generated sentences with broken markup and tangled rules, a second reader finds the same tags, comments, scripts and invisible characters. It's also only tested that a value inside a tag or a comment gives the same text as if it were typed there, and that `<q>` works as « does.

### Only small words change
It's proved that the only characters to change are those of small words that your rules name, and the spaces after them. No word changes if any of it is protected, and no word merges if any of it is a pronoun. A new spelling is written where the word began, and nothing is left of the old one.

It's only tested that words away from a meeting point and names inside a value are left alone, and that plain text keeps each line ending and tab that's in a value or right after one. The same goes for a new word's capitals, which spaces stay, and which piece gets the new text.

### Words follow your rules
It's proved that each word is either left alone, or elided or merged by the first of your rules that fits, and that none is lost or moved. No rule is left unapplied at a meeting point, unless a mark forbids it or the word is taken for part of a name. Elision comes before merging, so "de le ami" never gives "du ami", though a rule may merge the elided form, as Italian's does for "di l'". Nothing elides before a word that's in `blocks_elision` without a `*`, even if it has a vowel sound.

It's also proved that `Rules.new` keeps every elision and merge in order, with the words that it changes and what they become, and every blocking word that has no `*`. The rest of reading the rules is only tested, including which ones are refused, `vowels`, `only_before`, `allows_elision` and entries with a `*`.

### A sound goes with its word
It's proved that a piece's sound goes to its first word and no other, and that nothing elides before a word that has a consonant sound. If no piece has a sound, `resolve_sounded` gives the same text as `resolve`.

It's only tested that the sound of a value inside a tag changes nothing, and which pieces come back with their sounds.

### A second pass changes nothing
That's proved of a text that's passed back as one fixed piece, with no sound. It's only tested of the resolved pieces, since they have to be read again.

### It finishes, and doesn't panic
It's proved that applying the rules always ends, even if one rule's result is another's input.

It's only tested that reading the text ends, and that nothing panics. Some indexes and slices are checked at run time, and so is that the HTML tokenizer only moves forward, so a bug there would panic.

Speed is only tested too. Under the demo's French rules, time grows in step with the text. Resolving 3 MB, or reading and filling a template with 100,000 names, takes under half a second and about 330 MB.

## Rare markup
In an HTML template, placeholders and marked words are refused in these places:
- They can't be in a comment, a script, a style sheet or a frame's fallback.
- They can't be in a tag that never ends. In any other tag, only a placeholder is allowed, and only in a quoted value.
- They can't be in an attribute that holds code, which is `on…`, `style` or `srcdoc`.
- They can't be in an `href`, `xlink:href`, `src`, `action` or `formaction` that the template starts with `javascript:`, however that's spelled.
- They can't be where they could complete a tag or a reference, as in `<{x}>` and `&{x};`.
- They can't be in `<xmp>`, `<plaintext>` or CDATA, where nothing can be escaped.
- They can't be where broken markup leaves it unsure how a browser reads them.

### Broken markup
What's open around a `<script>`, `<style>`, `<title>`, `<textarea>`, `<xmp>`, `<plaintext>`, `<iframe>`, `<noembed>`, `<noframes>` or CDATA section decides whether a browser finds tags in it. That's taken to be unsure in these cases:
- It's unsure for the rest of the template once SVG or MathML is broken, either by an end tag that closes nothing in it, as in `<div><svg></div>`, or by HTML where it can't stand, as in `<svg><p>`. An unclosed `<path>` is fine.
- The same goes once the HTML inside SVG or MathML isn't closed in order, even where HTML lets you leave out `</li>`. It also goes for a form in a form there, a link in an SVG link, and a table that's misbuilt, is between another's cells, or is in a `<template>` that has rows with no `<table>`.
- It's also unsure for the rest of the template after a `<frameset>`, after a `<noscript>` in another, and after a `<select>`, `<template>` and `<noscript>` that overlap. So it is after a form's field, a table or a `<template>` in the SVG or MathML of a `<select>`.
- It's unsure inside a `<select>`, apart from a script, and inside a `<template>` that starts with `<col>`. CDATA is also unsure in the HTML inside SVG or MathML.

Placeholders are still accepted there, until one of those elements has a `<` before its end tag, or CDATA has a `>` before its `]]>`. **Every placeholder after that is refused,** with the fault `after_broken_markup`. So is every one after a `</noscript>` that's inside an attribute, a comment or one of those elements, since a browser that runs scripts ends the `<noscript>` there.
