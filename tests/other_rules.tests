// A few rules of languages other than French, for tests.
import elision { Elision, Merge, Rules }

pub fn italian(merges: [Merge] = []) -> Rules {
  elisions = [Elision { word: "e", becomes: "ed" }, Elision { word: "a", becomes: "ad" }]
  Rules.new("aeiou", elisions, merges)
}

pub fn catalan(more_blocking: [Text] = []) -> Rules {
  Rules.new(
    vowels: "aeiouh",
    elisions: [
      Elision { word: "de", becomes: "d'" },
      Elision { word: "el", becomes: "l'" },
      Elision { word: "la", becomes: "l'" },
    ],
    merges: [Merge { first: "de", second: "el", becomes: "del" }],
    blocks_elision: more_blocking + ["el", "els"],
  )
}
