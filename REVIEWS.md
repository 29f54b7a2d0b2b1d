# Reviews

## 2027-01-09, at 9e67433
One bug, which takes a badly broken template. I found none in sounds, or in the wording. Below, the rules are the demo's French ones, and values are ordinary and plain unless a case says otherwise.

### What I tried
All of it went through a caller that isn't committed.
- 600,000 generated sentences with sounds, marks and markup, cut anywhere. None panicked, lost a tag or changed on a second pass.
- 200,000 generated templates with no sounds, here and at 30a23c3, before there were sounds. Every text and refusal was the same.
- About 150 cases by hand, on sounds, quotation marks, capitals, exceptions, odd attributes, trusted markup, SVG and MathML, and one result inside another. Also a value in each of about 120 elements, and the README's example from another project.
- 19 large shapes, each with 100,000 attributes, tags or values. None took a second. With 5,000 blocking words, 100,000 values took 2.6 s.

### Bug: after an `<svg>` that its parent's end tag closes, a plain value can become code
| Template | x | What `fill` gave |
|-|-|-|
| `<div><svg></div><script/>{x}</script>` | `alert(1)` | `<div><svg></div><script/>alert(1)</script>` |
| `<div><svg></div><textarea><a title="</textarea><img src=x {x}>">` | `onerror=alert(1)` | `…</textarea><img src=x onerror=alert(1)>">` |
| `<div><svg></div><xmp>{x}</xmp>` | `a<b` | `<div><svg></div><xmp>a&lt;b</xmp>` |

`Template.html` should refuse all three, as it refuses the first once the `<svg>` has its own `</svg>`. By the HTML standard, `</div>` closes the `<svg>` too. So the first placeholder is in a script, the second is in a tag outside any quotes, and the third is in an `<xmp>`. README.md says that each of those is refused, and rule 9 in NOTES.md says that a plain value never adds an attribute. `<style/>` goes the same way as `<script/>`.

I saw the templates accepted and filled. What a browser makes of the results is from the standard, and I didn't run one.

### For the owner to decide
These follow README.md or NOTES.md, but could hurt a user. The likeliest come first.
1. **A plain-text template can lose a line ending or a tab.** `Langue : {x}⏎Adresse : {y}` with `de` gives `Langue : d'Adresse : …` on one line, and `Nom : {x}⏎Âge : {y}` with the surname `Le` gives `Nom : L'Âge : …`. A tab between `de` and `Allemagne` goes too. Should a line ending or a tab part words in plain text?
2. **A vowel sound is ignored, with no warning, before a listed word.** `de {x}` with `Hauterive` and a vowel sound gives `de Hauterive`, because of the entry `haut*`. The ticket says "however it's spelled". This is the open question in NOTES.md, and a `*` entry makes it reach names that nobody listed.
3. **A result that's used as a value has lost its sounds.** `de {x}` with `Harry` and a consonant sound gives `de Harry`. Putting that into `Avis {x}` gives `Avis d'Harry`, whatever sound it's given. Marking it as protected prevents that.
4. **An unmarked name can be changed, or vanish.** `{p} {n} a écrit` with `Jack` and `Ma` gives `Jack Mon a écrit`, and `Écrire à {x}.` with `Le` gives `Écrire au.`
5. **Some attributes that take a plain value can run code.** `<a href="{x}">` takes `javascript:alert(1)`, `<script src="{x}">` takes any address, and a framework's `@click="{x}"` or `x-on:click="{x}"` is accepted.
6. **A vowel sound does nothing on a name that starts with a symbol.** `& Other Stories`, `+1` and `Ⅺe siècle` (with the single character Ⅺ) all keep "de", while `-1` and `.NET` get "d'".
7. **A merge can empty a link.** `de <a href="/x">{x}</a>` with `lequel` gives `duquel<a href="/x"></a>`.
8. **Hidden text counts as visible.** `de <template>{x}</template>Paris` with `Anne` gives a text that shows "d'Paris", and so does `<span hidden>`.
9. **Trusted `<b/>` counts as whole,** though HTML leaves it open, so the text after it is bold.

## 2027-01-09, a second review, at 64d6d17
Four bugs. The first two are in the wording of Catalan and Italian, and the others take rare markup. The `<svg>` bug above is still there. Values are ordinary and plain, and the rules are the demo's French ones, unless a case says otherwise.

### What I tried
I looked mostly at other languages, at the rules that `Rules.new` takes, and at markup whose right answer is known. All of it went through a caller that isn't committed.
- 41,000 sentences built from a known answer in six languages, with tags, comments and three kinds of space around each word. All were right.
- 320,000 generated sentences with sounds and marks, under the rules of seven languages and under random ones. None panicked, lost a tag or changed on a second pass over its pieces.
- 146,000 well-nested templates of HTML, SVG and MathML, with plain or trusted values. No placeholder was accepted where it must be refused. They found bug 4.
- 1,500 generated large inputs, with runs of 20,000 words, tags, references or accents. The slowest took 0.1 s.
- About 170 cases by hand, and `Rules` and a `Template` kept as constants in another project.

### Bug 1: a word with a middle dot is taken for a shorter exception, and can't be listed itself
The rules are the Catalan ones in tests/languages.tests: "de" and "el" elide, "de el" merges to "del", and `blocks_elision` is `["el", "els"]`.

| Template | x | Right | What `fill` gave |
|-|-|-|-|
| `forma de {x}` | `el·lipse` | `forma d'el·lipse` | `forma de el·lipse`, even with a vowel sound |
| `de el {x}` | `el·lipsoide` | `de l'el·lipsoide` | `del el·lipsoide` |

With `elefant`, the second rightly gives `de l'elefant`. NOTES.md says that a word such as "novel·la" is one word. "el·lipse" isn't a compound, and nobody listed it, so it should elide. The second case is the "du ami" that rule 1 forbids.

The lists can't put it right. `allows_elision: ["el·lipse"]` fails with `"el·lipse" isn't a single word`, and so does `"el·l*"`. They should be accepted, since README.md only refuses what isn't a single word or can't work. `blocks_elision` and `only_before` refuse such words too, among them "novel·la" itself and "il·lusió". `blocks_elision` also refuses "H&M", which is one word by NOTES.md.

### Bug 2: before an acronym, a sentence's first word comes out in capitals
The rules have the vowels `aeiou`, and the Italian elisions of "e" to "ed" and "a" to "ad".

| Template | x | Right | What `fill` gave |
|-|-|-|-|
| `E {x} ha risposto.` | `ENI` | `Ed ENI ha risposto.` | `ED ENI ha risposto.`, even if it's protected |
| `A {x} va il premio.` | `AIRC` | `Ad AIRC va il premio.` | `AD AIRC va il premio.` |

These aren't headlines, since the rest of each is in lower case, and with `Enel` the first gives `Ed Enel ha risposto.` README.md says that a new spelling takes the old word's capitals, and NOTES.md only lets the next word decide in a merge. With a rule from "a" to "an", `A {x} agent` and `IBM` give `AN IBM agent`.

### Bug 3: a plain value can add an attribute after a broken `<noscript>`
`<noscript><a title="</noscript><img src=x {x}>">` is accepted, and with `onerror=alert(1)` it gives `…</noscript><img src=x onerror=alert(1)>">`. It should be refused. A browser with scripts on ends the `<noscript>` at the first `</noscript>`, so the placeholder is in a tag, outside any quotes, and rule 9 is broken.

Like the `<svg>` bug, this takes a badly broken template, but it has no `<svg>`. What a browser makes of it is from the HTML standard, and I didn't run one.

### Bug 4: whole markup is refused in MathML's `<annotation-xml>`
`<math><annotation-xml encoding="text/html">{x}</annotation-xml></math>` with the trusted markup `<b>a</b>` fails with `markup_not_whole`. It should fill, as it does in `<mtext>`. That element holds HTML, so the `<b>` doesn't end the `<math>`.

### For the owner to decide
These follow README.md or NOTES.md, but could hurt a user. The likeliest come first, and none is in the list above.
1. **A symbol between the full form and a value leaves "de le" in the text.** `à le #{x}` with `12` gives `à le #12`, though `de le {x}` with `#12` gives `du #12`. `de le ({x})`, `de le '{x}'` and plain text's `de le *{x}*` also stay. `de le "{x}"` merges for `chat`, but not for `(chat)`.
2. **Attributes that people read aren't fixed.** `<img alt="Photo de le {x}">` with `chat` gives `Photo de le chat`, with no warning.
3. **A form's field is reworded.** `<textarea>{x}</textarea>` with `De Angelis` gives `D'Angelis`, so saving the form changes the record. Marking the value as protected prevents that.
4. **A value in the template's own `javascript:` address can run code.** `<a href="javascript:show('{x}')">` is accepted, and `');alert(1)//` ends the string once a browser has decoded it. README.md says to check addresses, but this value isn't one. `<iframe src="data:text/html,{x}">` is accepted too.
5. **An icon or a line break gives "du ami".** `de le <img src=i.png>{x}` and `de le<br>{x}` with `ami` merge, since only the elision is stopped.
6. **An exception needs its exact accents.** `de le {x}` with `HEROS` gives `de l'HEROS`, though "héros" is listed. Spanish's `only_before: ["i*"]` gives "e Inés" but "y Íñigo".
7. **`blocks_elision` blocks every rule.** Catalan wants "la universitat" but "d'universitat", and listing the word gives "de universitat".
8. **A headline's two one-letter words merge to mixed case.** In Portuguese, `VOU A {x}` with `O PORTO` gives `VOU Ao PORTO`.
