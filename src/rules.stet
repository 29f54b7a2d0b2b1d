// The rules of one language, and what they say about two neighboring words.
import unicode
import ./pattern { Pattern }
import ./spelling { Sound }

// Before a vowel, `word` is replaced. If its replacement ends in an apostrophe, as "l'" does, it's
// joined to the next word. Otherwise, as with "cet" for "ce", the space stays.
pub data Elision {
  word: Text,
  becomes: Text,
  // If there are any, the rule applies before these words instead of before vowels.
  only_before: List<Text> = [],
}

// Two neighboring words that are replaced by one, as "de" and "le" are by "du". The second may be
// an elided form, as in Italian, where "di" and "l'" make "dell'".
pub data Merge { first: Text, second: Text, becomes: Text }

pub type RuleError =
  | not_a_word(Text)
  | not_a_letter(Char)
  | already_elided(Text)
  | apostrophes_differ(Merge)

pub RuleError is Shown {
  fn text(self) -> Text {
    match self {
      :not_a_word(text) => "\"{text}\" isn't a single word"
      :not_a_letter(char) => "\"{char}\" isn't a letter, so it can't be a vowel"
      :already_elided(word) => "\"{word}\" is already elided, so no rule can start with it"
      :apostrophes_differ(merge) =>
        "\"{merge.second}\" and \"{merge.becomes}\" must both end in an apostrophe, or neither"
    }
  }
}

// A word that a rule produces: how it's written, and the key that it's compared by.
internal data Form { text: Text, key: Text }

type ElisionRule { key: Text, becomes: Form, only_before: List<Pattern> }
internal data MergeRule { first_key: Text, second_key: Text, becomes: Form }

pub type Rules {
  vowels: List<Char>,
  elisions: List<ElisionRule>,
  internal readonly merges: List<MergeRule>,
  blocks_elision: List<Pattern>,
  allows_elision: List<Pattern>,
}
  // Nothing elides twice.
  claim every rule in @elisions { not @has_elision(rule.becomes.key) }

internal spec fn Rules.lists_as_blocking(self, key: Str) -> Bool {
  @blocks_elision.any(entry => entry.is_exactly(key))
}

internal spec fn Rules.has_elision(self, key: Str) -> Bool {
  any rule in @elisions { rule.key == key }
}

// The next few functions say what the lists mean. They share no code with the lookups that are
// proved against them, so that a slip can't change both.

internal spec fn Rules.can_elide(self, key: Str, next_key: Str, next_sound: Sound?) -> Bool {
  opaque
  any rule in @elisions { @fits(rule, key, next_key, next_sound) }
}

internal spec fn Rules.elides_to(
  self,
  key: Str,
  next_key: Str,
  next_sound: Sound?,
  form: Form,
) -> Bool {
  opaque
  any i, rule in @elisions {
    rule.becomes == form
      and @fits(rule, key, next_key, next_sound)
      and every earlier in 0..i { not @fits(@elisions[earlier], key, next_key, next_sound) }
  }
}

internal spec fn Rules.can_merge(self, first_key: Str, second_key: Str) -> Bool {
  opaque
  any rule in @merges { rule.joins(first_key, second_key) }
}

internal spec fn Rules.merges_to(self, first_key: Str, second_key: Str, form: Form) -> Bool {
  opaque
  any i, rule in @merges {
    rule.becomes == form
      and rule.joins(first_key, second_key)
      and every earlier in 0..i { not @merges[earlier].joins(first_key, second_key) }
  }
}

internal spec fn Rules.merges_once_elided(self, key: Str) -> Bool {
  any elision in @elisions {
    elision.key == key and any merge in @merges { merge.second_key == elision.becomes.key }
  }
}

// Whether it's one of the small words that a rule elides or merges.
internal spec fn Rules.names(self, key: Str) -> Bool {
  @has_elision(key) or any rule in @merges { rule.first_key == key or rule.second_key == key }
}

spec fn MergeRule.joins(self, first_key: Str, second_key: Str) -> Bool {
  @first_key == first_key and @second_key == second_key
}

spec fn Rules.fits(self, rule: ElisionRule, key: Str, next_key: Str, next_sound: Sound?) -> Bool {
  rule.key == key
    and next_sound != :consonant
    and not @is_blocked(next_key)
    and if rule.only_before.is_empty() {
      next_sound == :vowel
        or @has_vowel_first(next_key)
        or any entry in @allows_elision { entry.covers(next_key) }
    } else {
      any entry in rule.only_before { entry.covers_whole(next_key) }
    }
}

spec fn Rules.is_blocked(self, key: Str) -> Bool {
  any blocking in @blocks_elision {
    blocking.covers(key) and not any allowing in @allows_elision {
      allowing.covers(key) and allowing.fit() > blocking.fit()
    }
  }
}

spec fn Rules.has_vowel_first(self, key: Str) -> Bool {
  initial = spelling.initial_of(key) else return false
  unaccented = spelling.initial_of(unicode.nfd(key[..utf8_width(key[0])]))
  @vowels.has(initial) or unaccented is some(letter) and @vowels.has(letter)
}

spec fn ElisionRule.is_read_from(self, given: Elision) -> Bool {
  @key == spelling.key_of(given.word)
    and @becomes.spells(given.becomes)
    and @only_before.size == given.only_before.size
}

spec fn MergeRule.is_read_from(self, given: Merge) -> Bool {
  @first_key == spelling.key_of(given.first)
    and @second_key == spelling.key_of(given.second)
    and @becomes.spells(given.becomes)
}

spec fn Form.spells(self, word: Str) -> Bool { @text == word and @key == spelling.key_of(word) }

// Checks a language's rules. Where several fit the same words, the first one listed applies.
//
// `vowels` has the letters that words elide before, and each stands for its accented forms too.
// `blocks_elision` and `allows_elision` list the words that are exceptions to that, where "haut*"
// means any word that starts with "haut". If a word is in both, the closer entry decides.
pub fn Rules.new(
  vowels: Str = "",
  elisions: [Elision] = [],
  merges: [Merge] = [],
  blocks_elision: [Text] = [],
  allows_elision: [Text] = [],
) -> Rules fails RuleError {
  // No rule is dropped or moved, and each has the words that it was given.
  claim if succeeds {
    result.elisions.size == elisions.size
      and every i, given in elisions { result.elisions[i].is_read_from(given) }
  }

  claim if succeeds {
    result.merges.size == merges.size
      and every i, given in merges { result.merges[i].is_read_from(given) }
  }

  // No word that's listed in full as blocking is dropped.
  claim if succeeds {
    every entry in blocks_elision {
      entry.ends_with("*") or result.lists_as_blocking(spelling.key_of(entry))
    }
  }

  letters = spelling.key_of(vowels).char_list()
  for letter in letters {
    if not spelling.is_alphanumeric(letter) { fail :not_a_letter(letter) }
  }

  elision_rules = elisions.map(parse_elision)

  // A word that could elide twice would change again on a second pass.
  for rule in elision_rules {
    if elision_rules.any(other => other.key == rule.becomes.key) {
      fail :already_elided(rule.becomes.text)
    }
  }

  Rules {
    vowels: letters,
    elisions: elision_rules,
    merges: merges.map(parse_merge),
    blocks_elision: parse_patterns(blocks_elision),
    allows_elision: parse_patterns(allows_elision),
  }
}

fn parse_elision(elision: Elision) -> ElisionRule {
  claim if succeeds { result.is_read_from(elision) }

  ElisionRule {
    key: parse_full_word(elision.word).key,
    becomes: parse_word(elision.becomes),
    only_before: parse_patterns(elision.only_before),
  }
}

fn parse_merge(merge: Merge) -> MergeRule {
  claim if succeeds { result.is_read_from(merge) }

  rule = MergeRule {
    first_key: parse_full_word(merge.first).key,
    second_key: parse_word(merge.second).key,
    becomes: parse_word(merge.becomes),
  }

  // The merged word stands where the second did, so "du" for "de l'" would give "duami".
  if spelling.ends_in_apostrophe(merge.second) != spelling.ends_in_apostrophe(merge.becomes) {
    fail RuleError.apostrophes_differ(merge)
  }

  rule
}

fn parse_full_word(text: Str) -> Form {
  word = parse_word(text)
  if spelling.ends_in_apostrophe(text) { fail RuleError.already_elided(text) }
  word
}

// Anything but one word could never match, or would put spaces or markup into a sentence.
fn parse_word(text: Str) -> Form {
  if not spelling.is_one_word(text) { fail RuleError.not_a_word(text) }
  Form { text, key: spelling.key_of(text) }
}

fn parse_patterns(texts: [Text]) -> List<Pattern> {
  texts.map(text => pattern.parse(text) else fail RuleError.not_a_word(text))
}

// What a word becomes before the next one, or none if it doesn't elide there.
internal fn Rules.elided(self, key: Str, next_key: Str, next_sound: Sound? = none) -> Form? {
  claim (result is not none) == @can_elide(key, next_key, next_sound)
  claim if result is some(form) { @elides_to(key, next_key, next_sound, form) }
  claim if result is some(form) { @has_elision(key) and not @has_elision(form.key) }

  // Nothing elides before a word that's listed in full as blocking, whatever else is listed and
  // however it sounds.
  claim if @lists_as_blocking(next_key) { result is none }
  claim if next_sound == :consonant { result is none }

  rule = try @elisions.first_where(
    rule => rule.key == key and @applies_before(rule, next_key, next_sound)
  )
  rule.becomes
}

internal fn Rules.ever_elides(self, key: Str) -> Bool {
  claim result == @has_elision(key)

  @elisions.any(rule => rule.key == key)
}

// The word that replaces two neighbors, or none if they don't merge.
internal fn Rules.merged(self, first_key: Str, second_key: Str) -> Form? {
  claim (result is not none) == @can_merge(first_key, second_key)
  claim if result is some(form) { @merges_to(first_key, second_key, form) }

  rule =
    try @merges.first_where(rule => rule.first_key == first_key and rule.second_key == second_key)
  rule.becomes
}

// A vowel sound stands in for a vowel in the spelling, so the exceptions still block elision.
fn Rules.applies_before(self, rule: ElisionRule, next_key: Str, next_sound: Sound?) -> Bool {
  claim result == @fits(rule, rule.key, next_key, next_sound)

  if next_sound == :consonant or @blocks(next_key) { return false }
  if not rule.only_before.is_empty() {
    return rule.only_before.any(word => word.matches_whole(next_key))
  }

  next_sound == :vowel
    or @starts_with_vowel(next_key)
    or @allows_elision.any(word => word.matches(next_key))
}

// A tie blocks, since leaving a word alone is the smaller mistake.
fn Rules.blocks(self, key: Str) -> Bool {
  claim result == @is_blocked(key)

  blocking = pattern.closest_fit(@blocks_elision, key) else return false
  allowing = pattern.closest_fit(@allows_elision, key) else return true
  blocking >= allowing
}

fn Rules.starts_with_vowel(self, key: Str) -> Bool {
  claim result == @has_vowel_first(key)

  var rest = key
  initial = rest.next_char() else return false
  decomposed = unicode.nfd(key[..key.size - rest.size])
  var parts: Str = decomposed
  @vowels.has(initial) or parts.next_char() is some(unaccented) and @vowels.has(unaccented)
}
