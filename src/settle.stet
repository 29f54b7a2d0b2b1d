// Applies the rules to a sentence's words. Nothing here knows about markup.
import unicode
import ./capitals { Capitals }
import ./outcome { is_justified, is_merged, keeps_its_place, key_after }
import ./rules { Form, Rules }
import ./sentence { Word }
import ./spelling

// Works from the last word to the first. A word has had its chance to elide by the time that the
// one before it could merge with it, so "de le ami" becomes "de l'ami" and not "du ami".
pub fn settle(words: [Word], rules: Rules) -> List<Word> {
  // No meeting point is missed, and a second pass changes nothing.
  claim is_settled(result, rules)
  claim if is_settled(words, rules) { result == words }

  // No word is lost or moved, no marked word merges, and no protected word is respelled.
  claim if is_as_read(words) { covers(result, words.size) }
  claim if is_as_read(words) {
    every word in result { respects_marks(word, words) }
  }

  // Each word that comes out is one that the rules make, before the word that comes out after it.
  claim if is_as_read(words) {
    every i, word in result {
      is_justified(word, key_after(word, result.get(i + 1)), words, rules)
    }
  }

  // It never gives "du ami", "l'hibou", or a change to a word that no rule names.
  claim if is_as_read(words) {
    every i in 1..result.size {
      not outcome.merged_too_soon(result[i - 1], result[i], words, rules)
    }
  }

  claim if is_as_read(words) {
    every i in 1..result.size {
      if rules.lists_as_blocking(result[i].key) { outcome.is_unelided(result[i - 1], words, rules) }
    }
  }

  // Nothing elides before a word that has a consonant sound, or before what that word becomes.
  claim if is_as_read(words) {
    every i in 1..result.size {
      if outcome.sound_at(result[i].from, words) == :consonant {
        outcome.is_unelided(result[i - 1], words, rules)
      }
    }
  }

  claim if is_as_read(words) {
    every word in result { outcome.is_unchanged_or_named(word, words, rules) }
  }

  // No meeting point is forgotten, and a merge makes a new one.
  claim if is_as_read(words) {
    every word in result { keeps_its_place(word, words) }
  }

  claim every i in 1..result.size {
    if is_as_read(words) and is_merged(result[i - 1]) { result[i].starts_piece }
  }

  // It ends whatever the rules are, even if one rule's result is another's input.
  claim terminates

  capitals = Capitals.of(words)

  // `done` is in reverse, so the two lists' last words are neighbors.
  var pending = copy words, done = List<Word>()
  while pending.pop() is some(word) {
    decreases (
      pending.count(each => not each.starts_piece) + done.count(each => not each.starts_piece),
      pending.size + done.size,
      pending.size,
      Int(pending.last() is some(top) and rules.has_elision(top.key)),
    )
    invariant every i in 1..done.size { is_settled_pair(done[i], done[i - 1], rules) }
    invariant if is_settled(words, rules) {
      pending.size + done.size == words.size
        and (every i in 0..pending.size { pending[i] == words[i] })
        and every i in 0..done.size { done[i] == words[words.size - 1 - i] }
    }

    invariant if is_as_read(words) {
      covers(pending, done.last()?.from else words.size)
        and (done.is_empty() or done[0].to == words.size)
        and every i in 1..done.size { done[i].to == done[i - 1].from }
    }

    invariant if is_as_read(words) {
      every each in pending { respects_marks(each, words) and keeps_its_place(each, words) }
    }

    invariant if is_as_read(words) {
      every each in done { respects_marks(each, words) and keeps_its_place(each, words) }
    }

    invariant if is_as_read(words) {
      (every i in 1..pending.size {
        if is_merged(pending[i - 1]) { pending[i].starts_piece }
      })
        and (every i in 1..done.size {
          if is_merged(done[i]) { done[i - 1].starts_piece }
        })
        and if pending.last() is some(top) and is_merged(top) and done.last() is some(neighbor) {
          neighbor.starts_piece
        }
    }

    invariant if is_as_read(words) {
      every i, each in done {
        is_justified(each, key_after(each, done.get(i - 1)), words, rules)
      }
    }

    invariant if is_as_read(words) and pending.last() is some(top) {
      is_justified(top, key_after(top, done.last()), words, rules)
    }

    // The other pending words don't depend on their neighbors, which may still change.
    invariant if is_as_read(words) {
      every i in 0..pending.size - 1 { outcome.is_always_justified(pending[i], words, rules) }
    }

    next = done.last() else {
      done.push(word)
      continue
    }

    if elision(word, next, rules) is some(form) {
      proof if is_as_read(words) {
        outcome.elision_is_justified(word, form, next.key, words, rules)
        outcome.only_unelided_words_elide(word, next.key, words, rules)
      }

      pending.push(respelled(word, form, capitals.spell_elided(form.text, word, next)))
    } else if merger(word, next, rules) is some(form) {
      _ = done.pop()

      // Elision is settled before merging: neither of the two words could still elide.
      prove not should_elide(word, next, rules)
        and not (done.last() is some(neighbor) and should_elide(next, neighbor, rules))

      spec next_key = key_after(next, done.last())
      proof if is_as_read(words) {
        outcome.merge_is_justified(word, next, form, next_key, words, rules)
      }

      merged = Word {
        ..respelled(word, form, capitals.spell_merged(form.text, word, next)),
        gap: next.gap,
        ends_piece: not done.is_empty(),
        to: next.to,
      }

      after = done.pop() else {
        pending.push(merged)
        continue
      }

      // With `next` gone, the word after it starts its piece, so it may have to change in turn.
      opener = Word { ..after, starts_piece: true }
      if not (done.last() is some(beyond) and has_to_change(opener, beyond, rules)) {
        pending.push(merged)
        done.push(opener)
        continue
      }

      // If that could alter whether `next` elides, the merge has to wait. It isn't undone
      // otherwise, since a long chain of merges would then take quadratic time.
      if rules.ever_elides(words[next.from].key) {
        pending.append(taken_apart(merged, words))
      } else {
        proof if is_as_read(words) {
          outcome.merge_ignores_next(word, next, form, next_key, words, rules)
        }

        pending.push(merged)
      }

      pending.push(opener)
    } else {
      done.push(word)
    }
  }

  done.reverse()
  proof if is_as_read(words) { outcome.justified_words_do_no_harm(done, words, rules) }
  done
}

pub spec fn is_settled(words: [Word], rules: Rules) -> Bool {
  every i in 1..words.size { is_settled_pair(words[i - 1], words[i], rules) }
}

spec fn is_settled_pair(word: Word, next: Word, rules: Rules) -> Bool {
  not should_elide(word, next, rules) and not should_merge(word, next, rules)
}

// When the rules apply. These share no code with `elision` and `merger`, which are proved against
// them.
spec fn should_elide(word: Word, next: Word, rules: Rules) -> Bool {
  (word.starts_piece or word.ends_piece)
    and word.gap is :spaces | :quote
    and (word.role is :pronoun or is_ordinary(word))
    and rules.can_elide(word.key, next.key, next.sound)
}

spec fn should_merge(word: Word, next: Word, rules: Rules) -> Bool {
  (next.starts_piece or next.ends_piece)
    and word.gap is :spaces
    and is_ordinary(word)
    and is_ordinary(next)
    and rules.can_merge(word.key, next.key)
}

// It's neither marked nor part of a name.
spec fn is_ordinary(word: Word) -> Bool {
  word.role is :fixed
    or word.role is :inserted
      and (word.starts_piece
        or not (spelling.initial_of(word.text) is some(initial) and unicode.is_upper(initial)))
}

pub spec fn is_as_read(words: [Word]) -> Bool {
  every i, word in words { word.from == i and word.to == i + 1 }
}

// The words stand for the first `count` that were read, each once and in order.
pub spec fn covers(words: [Word], count: Int) -> Bool {
  if words.is_empty() { return count == 0 }
  words[0].from == 0
    and words[words.size - 1].to == count
    and every i in 1..words.size { words[i - 1].to == words[i].from }
}

pub spec fn respects_marks(word: Word, read: [Word]) -> Bool {
  word.from < word.to <= read.size
    and word.role == read[word.from].role
    and (word.role is not :protected or word.text == read[word.from].text)
    and (word.to == word.from + 1
      or every i in word.from..word.to { read[i].role is :fixed | :inserted })
}

fn elision(word: Word, next: Word, rules: Rules) -> Form? {
  claim (result is not none) == should_elide(word, next, rules)
  claim if result is some(form) { rules.elides_to(word.key, next.key, next.sound, form) }
  claim if rules.lists_as_blocking(next.key) or next.sound == :consonant { result is none }

  if not is_at_edge(word) or is_kept(word) or word.gap is :barrier { return none }
  rules.elided(word.key, next.key, next.sound)
}

// It's `next` that has to be at an edge, so that "{name} de le voir" stays as its author wrote it.
fn merger(word: Word, next: Word, rules: Rules) -> Form? {
  claim (result is not none) == should_merge(word, next, rules)
  claim if result is some(form) { rules.merges_to(word.key, next.key, form) }

  if not (is_at_edge(next) and can_merge(word) and can_merge(next) and word.gap is :spaces) {
    return none
  }

  rules.merged(word.key, next.key)
}

fn has_to_change(word: Word, next: Word, rules: Rules) -> Bool {
  elision(word, next, rules) is not none or merger(word, next, rules) is not none
}

fn can_merge(word: Word) -> Bool { word.role is not :pronoun and not is_kept(word) }

fn is_at_edge(word: Word) -> Bool { word.starts_piece or word.ends_piece }

// A capitalized word after the start of a value is part of a name, as in "Minh Le" or "Jack Ma".
fn is_kept(word: Word) -> Bool {
  word.role is :protected
    or word.role is :inserted and not word.starts_piece and spelling.starts_with_capital(word.text)
}

fn respelled(word: Word, form: Form, take text: Text) -> Word {
  Word { ..word, text, key: form.key }
}

// The words that were read for a merged one. They stay at a meeting point, now that they've met.
fn taken_apart(merged: Word, read: [Word]) -> List<Word> {
  claim result.count(each => not each.starts_piece) <= Int(not merged.starts_piece)

  List.filled_by(merged.to - merged.from, at => Word {
    ..read[merged.from + at],
    starts_piece: at > 0 or merged.starts_piece,
  })
}
