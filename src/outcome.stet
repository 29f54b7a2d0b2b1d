// Describes settled words by comparing them with the words that were read, for claims to use.
// Nothing here depends on the order in which `settle` works.
import ./piece { Piece }
import ./rules { Form, Rules }
import ./sentence { Sentence, Word }
import ./spelling { Sound }

part proofs/outcome

// The key of the word that `word` could elide before, unless something parts them.
pub spec fn key_after(word: Word, next: Word?) -> Text? {
  if word.gap is :barrier { none } else { next?.key }
}

// The sound of the word that starts at read[at]. A merged word has that of its first word.
pub spec fn sound_at(at: Int, read: [Word]) -> Sound? {
  word = read.get(at) else return none
  word.sound
}

// Whether the rules make `word` of the words that it stands for, given the word after it.
pub spec fn is_justified(word: Word, next_key: Text?, read: [Word], rules: Rules) -> Bool {
  can_make(word.key, word.from, word.to, next_key, read, rules)
}

pub spec fn is_always_justified(word: Word, read: [Word], rules: Rules) -> Bool {
  every next_key: Text? { is_justified(word, next_key, read, rules) }
}

// Whether the rules can turn read[from..to] into one word with this key, before `next_key`.
pub spec fn can_make(
  key: Text,
  from: Int,
  to: Int,
  next_key: Text?,
  read: [Word],
  rules: Rules,
) -> Bool {
  decreases to - from

  if not (0 <= from < to <= read.size) { return false }
  next_sound = sound_at(to, read)
  if to == from + 1 {
    return is_form_of(key, read[from].key, next_key, next_sound, rules)
  }

  any cut in from + 1..to {
    any rule in rules.merges {
      read[cut - 1].gap is :spaces
        and rules.merges_to(rule.first_key, rule.second_key, rule.becomes)
        and can_make(rule.first_key, from, cut, rule.second_key, read, rules)
        and can_make(rule.second_key, cut, to, next_key, read, rules)
        // Elision comes first, so the second word merges only if it can't elide.
        and not (next_key is some(next) and rules.can_elide(rule.second_key, next, next_sound))
        and is_form_of(key, rule.becomes.key, next_key, next_sound, rules)
    }
  }
}

// Whether `key` is `full` itself, or what that elides to.
spec fn is_form_of(
  key: Text,
  full: Text,
  next_key: Text?,
  next_sound: Sound?,
  rules: Rules,
) -> Bool {
  key == full
    or next_key is some(next) and any form: Form {
      form.key == key and rules.elides_to(full, next, next_sound, form)
    }
}

// It's at every meeting point that it was read at, it has its first word's sound, and its text only
// changes along with its key.
pub spec fn keeps_its_place(word: Word, read: [Word]) -> Bool {
  if not (word.from < word.to <= read.size) { return false }
  (first, last) = (read[word.from], read[word.to - 1])
  word.gap == last.gap
    and word.sound == first.sound
    and (word.starts_piece or not first.starts_piece)
    and (word.ends_piece or not last.ends_piece or word.to == read.size)
    and (is_merged(word) or word.key != first.key or word.text == first.text)
}

pub spec fn is_merged(word: Word) -> Bool { word.to > word.from + 1 }

// The last word in it could have elided before `next`, and no rule merges its elided form, as
// Italian's does for "di l'".
pub spec fn merged_too_soon(word: Word, next: Word, read: [Word], rules: Rules) -> Bool {
  last = read.get(word.to - 1) else return false
  is_merged(word)
    and last.gap is not :barrier
    and rules.can_elide(last.key, next.key, next.sound)
    and not rules.merges_once_elided(last.key)
}

// A merged word is unelided if the rules also make it at the end of a sentence, before no word.
pub spec fn is_unelided(word: Word, read: [Word], rules: Rules) -> Bool {
  if is_merged(word) { is_justified(word, none, read, rules) } else { is_unchanged(word, read) }
}

pub spec fn is_unchanged_or_named(word: Word, read: [Word], rules: Rules) -> Bool {
  is_unchanged(word, read)
    or word.to <= read.size and every i in word.from..word.to { rules.names(read[i].key) }
}

pub spec fn is_unchanged(word: Word, read: [Word]) -> Bool {
  word.to == word.from + 1
    and word.to <= read.size
    and word.key == read[word.from].key
    and word.text == read[word.from].text
}

// The glyph is in a word that a rule names and no title overlaps, or is one of the spaces after it.
pub spec fn may_be_edited(glyph: Int, sentence: Sentence, pieces: [Piece], rules: Rules) -> Bool {
  any index, place in sentence.places {
    place.start <= glyph < place.spaces_end
      and sentence.words.get(index) is some(word)
      and rules.names(word.key)
      and every i, piece in pieces { not (piece is :protected(_) and sentence.overlaps(place, i)) }
  }
}

pub spec fn is_unmarked(word: Word, sentence: Sentence, pieces: [Piece]) -> Bool {
  every index in word.from..word.to {
    sentence.places.get(index) is some(place) and every i, piece in pieces {
      piece is :fixed(_) | :inserted(_) or not sentence.overlaps(place, i)
    }
  }
}
