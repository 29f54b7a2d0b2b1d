# elision

Fixes the small words around inserted values in French and similar languages. SPEC.md describes it.
