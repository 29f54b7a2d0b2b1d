# Reviews

## 2027-01-09, at 9e67433
One bug, which takes a badly broken template. I found none in sounds, or in the wording. Below, the rules are the demo's French ones, and values are ordinary and plain unless a case says otherwise.

### What I tried
All of it went through a caller that isn't committed.
- 600,000 generated sentences with sounds, marks and markup, cut anywhere. None panicked, lost a tag or changed on a second pass.
- 200,000 generated templates with no sounds, here and at 30a23c3, before there were sounds. Every text and refusal was the same.
- About 150 cases by hand, on sounds, quotation marks, capitals, exceptions, odd attributes, trusted markup, SVG and MathML, and one result inside another. Also a value in each of about 120 elements, and the README's example from another project.
- 19 large shapes, each with 100,000 attributes, tags or values. None took a second. With 5,000 blocking words, 100,000 values took 2.6 s.

### Bug: after an `<svg>` that its parent's end tag closes, a plain value can become code
| Template | x | What `fill` gave |
|-|-|-|
| `<div><svg></div><script/>{x}</script>` | `alert(1)` | `<div><svg></div><script/>alert(1)</script>` |
| `<div><svg></div><textarea><a title="</textarea><img src=x {x}>">` | `onerror=alert(1)` | `…</textarea><img src=x onerror=alert(1)>">` |
| `<div><svg></div><xmp>{x}</xmp>` | `a<b` | `<div><svg></div><xmp>a&lt;b</xmp>` |

`Template.html` should refuse all three, as it refuses the first once the `<svg>` has its own `</svg>`. By the HTML standard, `</div>` closes the `<svg>` too. So the first placeholder is in a script, the second is in a tag outside any quotes, and the third is in an `<xmp>`. README.md says that each of those is refused, and rule 9 in NOTES.md says that a plain value never adds an attribute. `<style/>` goes the same way as `<script/>`.

I saw the templates accepted and filled. What a browser makes of the results is from the standard, and I didn't run one.

### For the owner to decide
These follow README.md or NOTES.md, but could hurt a user. The likeliest come first.
1. **A plain-text template can lose a line ending or a tab.** `Langue : {x}⏎Adresse : {y}` with `de` gives `Langue : d'Adresse : …` on one line, and `Nom : {x}⏎Âge : {y}` with the surname `Le` gives `Nom : L'Âge : …`. A tab between `de` and `Allemagne` goes too. Should a line ending or a tab part words in plain text?
2. **A vowel sound is ignored, with no warning, before a listed word.** `de {x}` with `Hauterive` and a vowel sound gives `de Hauterive`, because of the entry `haut*`. The ticket says "however it's spelled". This is the open question in NOTES.md, and a `*` entry makes it reach names that nobody listed.
3. **A result that's used as a value has lost its sounds.** `de {x}` with `Harry` and a consonant sound gives `de Harry`. Putting that into `Avis {x}` gives `Avis d'Harry`, whatever sound it's given. Marking it as protected prevents that.
4. **An unmarked name can be changed, or vanish.** `{p} {n} a écrit` with `Jack` and `Ma` gives `Jack Mon a écrit`, and `Écrire à {x}.` with `Le` gives `Écrire au.`
5. **Some attributes that take a plain value can run code.** `<a href="{x}">` takes `javascript:alert(1)`, `<script src="{x}">` takes any address, and a framework's `@click="{x}"` or `x-on:click="{x}"` is accepted.
6. **A vowel sound does nothing on a name that starts with a symbol.** `& Other Stories`, `+1` and `Ⅺe siècle` (with the single character Ⅺ) all keep "de", while `-1` and `.NET` get "d'".
7. **A merge can empty a link.** `de <a href="/x">{x}</a>` with `lequel` gives `duquel<a href="/x"></a>`.
8. **Hidden text counts as visible.** `de <template>{x}</template>Paris` with `Anne` gives a text that shows "d'Paris", and so does `<span hidden>`.
9. **Trusted `<b/>` counts as whole,** though HTML leaves it open, so the text after it is bold.
