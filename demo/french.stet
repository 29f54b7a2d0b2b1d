// Rules for French, to copy and add to. A dictionary has many more words that block elision.
import elision { Elision, Merge, Rules }

pub const elisions: List<Elision> = [
  Elision { word: "de", becomes: "d'" },
  Elision { word: "le", becomes: "l'" },
  Elision { word: "la", becomes: "l'" },
  Elision { word: "je", becomes: "j'" },
  Elision { word: "me", becomes: "m'" },
  Elision { word: "te", becomes: "t'" },
  Elision { word: "se", becomes: "s'" },
  Elision { word: "ne", becomes: "n'" },
  Elision { word: "que", becomes: "qu'" },
  Elision { word: "jusque", becomes: "jusqu'" },
  Elision { word: "si", becomes: "s'", only_before: ["il", "ils"] },
  Elision { word: "ce", becomes: "c'", only_before: ["est", "était", "étaient", "en"] },
  Elision { word: "ce", becomes: "cet" },
  Elision { word: "ma", becomes: "mon" },
  Elision { word: "ta", becomes: "ton" },
  Elision { word: "sa", becomes: "son" },
]

pub const merges: List<Merge> = [
  Merge { first: "de", second: "le", becomes: "du" },
  Merge { first: "de", second: "les", becomes: "des" },
  Merge { first: "de", second: "lequel", becomes: "duquel" },
  Merge { first: "à", second: "le", becomes: "au" },
  Merge { first: "à", second: "les", becomes: "aux" },
  Merge { first: "à", second: "lequel", becomes: "auquel" },
  // "beaucoup de" and "des amis" make "beaucoup d'amis".
  Merge { first: "de", second: "des", becomes: "de" },
]

pub fn rules() -> Rules {
  Rules.new(
    vowels: "aeiouhæœ",
    elisions: elisions,
    merges: merges,
    blocks_elision: [
      "haricot*", "haut*", "Havane", "Havre", "Haye", "héros", "hibou*", "Hollande", "Hongrie",
      "huit", "huitième", "onze", "onzième", "oui",
    ],
    allows_elision: ["y", "yeux", "Yonne", "Yves", "Yvelines"],
  )
}
