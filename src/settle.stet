// Applies the rules to a sentence's words. Nothing here knows about markup.
import unicode
import ./capitals { Capitals }
import ./outcome { is_justified, is_merged, keeps_its_place, key_after }
import ./rules { Form, Rules }
import ./sentence { Word }
import ./spelling

// Works from the last word to the first. A word has had its chance to elide by the time that the
// one before it could merge with it, so "de le ami" becomes "de l'ami" and not "du ami".
pub fn settle(words: [Word], rules: Rules) -> List<Word> {
  // No meeting point is missed, and a second pass changes nothing.
  claim is_settled(result, rules)
  claim if is_settled(words, rules) { result == words }

  // No word is lost or moved, no marked word merges, and no protected word is respelled.
  claim if is_as_read(words) { covers(result, words.size) }
  claim if is_as_read(words) {
    every word in result { respects_marks(word, words) }
  }

  // Each word that comes out is one that the rules make, before the word that comes out after it.
  claim if is_as_read(words) {
    every i, word in result {
      is_justified(word, key_after(word, result.get(i + 1)), words, rules)
    }
  }

  // It never gives "du ami", "l'hibou", or a change to a word that no rule names.
  claim if is_as_read(words) {
    every i in 1..result.size {
      not outcome.merged_too_soon(result[i - 1], result[i], words, rules)
    }
  }

  claim if is_as_read(words) {
    every i in 1..result.size {
      if rules.lists_as_blocking(result[i].key) { outcome.is_unelided(result[i - 1], words, rules) }
    }
  }

  // Nothing elides before a word that has a consonant sound, or before what that word becomes.
  claim if is_as_read(words) {
    every i in 1..result.size {
      if outcome.sound_at(result[i].from, words) == :consonant {
        outcome.is_unelided(result[i - 1], words, rules)
      }
    }
  }

  claim if is_as_read(words) {
    every word in result { outcome.is_unchanged_or_named(word, words, rules) }
  }

  // No meeting point is forgotten, and a merge makes a new one.
  claim if is_as_read(words) {
    every word in result { keeps_its_place(word, words) }
  }

  claim every i in 1..result.size {
    if is_as_read(words) and is_merged(result[i - 1]) { result[i].starts_piece }
  }

  // It ends whatever the rules are, even if one rule's result is another's input.
  claim terminates

  capitals = Capitals.of(words)

  // `done` is in reverse, so the two lists' last words are neighbors.
  var pending = copy words, done = List<Word>()
  while pending.pop() is some(word) {
    decreases (
      pending.count(each => not each.starts_piece) + done.count(each => not each.starts_piece),
      pending.size + done.size,
      pending.size,
      Int(pending.last() is some(top) and rules.has_elision(top.key)),
    )
    invariant every i in 1..done.size { is_settled_pair(done[i], done[i - 1], rules) }
    invariant if is_settled(words, rules) {
      pending.size + done.size == words.size
        and (every i in 0..pending.size { pending[i] == words[i] })
        and every i in 0..done.size { done[i] == words[words.size - 1 - i] }
    }

    invariant if is_as_read(words) {
      covers(pending, done.last()?.from else words.size)
        and (done.is_empty() or done[0].to == words.size)
        and every i in 1..done.size { done[i].to == done[i - 1].from }
    }

    invariant if is_as_read(words) {
      every each in pending { respects_marks(each, words) and keeps_its_place(each, words) }
    }

    invariant if is_as_read(words) {
      every each in done { respects_marks(each, words) and keeps_its_place(each, words) }
    }

    invariant if is_as_read(words) {
      (every i in 1..pending.size {
        if is_merged(pending[i - 1]) { pending[i].starts_piece }
      })
        and (every i in 1..done.size {
          if is_merged(done[i]) { done[i - 1].starts_piece }
        })
        and if pending.last() is some(top) and is_merged(top) and done.last() is some(neighbor) {
          neighbor.starts_piece
        }
    }

    invariant if is_as_read(words) {
      every i, each in done {
        is_justified(each, key_after(each, done.get(i - 1)), words, rules)
      }
    }

    invariant if is_as_read(words) and pending.last() is some(top) {
      is_justified(top, key_after(top, done.last()), words, rules)
    }

    // The other pending words don't depend on their neighbors, which may still change.
    invariant if is_as_read(words) {
      every i in 0..pending.size - 1 { outcome.is_always_justified(pending[i], words, rules) }
    }

    next = done.last() else {
      done.push(word)
      continue
    }

    if elision(word, next, rules) is some(form) {
      proof if is_as_read(words) {
        outcome.elision_is_justified(word, form, next.key, words, rules)
        outcome.only_unelided_words_elide(word, next.key, words, rules)
      }

      pending.push(elided(word, next, form, capitals))
    } else if merger(word, next, rules) is some(form) {
      _ = done.pop()

      // Elision is settled before merging: neither of the two words could still elide.
      prove not should_elide(word, next, rules)
        and not (done.last() is some(neighbor) and should_elide(next, neighbor, rules))

      spec next_key = key_after(next, done.last())
      proof if is_as_read(words) {
        outcome.merge_is_justified(word, next, form, next_key, words, rules)
        if not is_merged(next) and not rules.has_elision(words[next.from].key) {
          outcome.merge_ignores_next(word, next, form, next_key, words, rules)
        }
      }

      both = merged(word, next, form, capitals, is_last: done.is_empty())
      opener = take_unsettled_opener(edit done, rules) else {
        pending.push(both)
        continue
      }

      // If the opener's change could alter whether `next` elides, the merge has to wait. It isn't
      // undone otherwise, since a long chain of merges would then take quadratic time.
      has_to_wait = rules.ever_elides(words[next.from].key)
      if has_to_wait { pending.append(taken_apart(both, words)) } else { pending.push(both) }
      pending.push(opener)
    } else {
      done.push(word)
    }
  }

  done.reverse()
  proof if is_as_read(words) { outcome.justified_words_do_no_harm(done, words, rules) }
  done
}

pub spec fn is_settled(words: [Word], rules: Rules) -> Bool {
  every i in 1..words.size { is_settled_pair(words[i - 1], words[i], rules) }
}

spec fn is_settled_pair(word: Word, next: Word, rules: Rules) -> Bool {
  not should_elide(word, next, rules) and not should_merge(word, next, rules)
}

// When the rules apply. These share no code with `elision` and `merger`, which are proved against
// them.
spec fn should_elide(word: Word, next: Word, rules: Rules) -> Bool {
  (word.starts_piece or word.ends_piece)
    and word.gap is :spaces | :quote
    and (word.role is :pronoun or is_ordinary(word))
    and rules.can_elide(word.key, next.key, next.sound)
}

spec fn should_merge(word: Word, next: Word, rules: Rules) -> Bool {
  (next.starts_piece or next.ends_piece)
    and word.gap is :spaces
    and is_ordinary(word)
    and is_ordinary(next)
    and rules.can_merge(word.key, next.key)
}

// It's neither marked nor part of a name.
spec fn is_ordinary(word: Word) -> Bool {
  word.role is :fixed
    or word.role is :inserted
      and (word.starts_piece
        or not (spelling.initial_of(word.text) is some(initial) and unicode.is_upper(initial)))
}

pub spec fn is_as_read(words: [Word]) -> Bool {
  every i, word in words { word.from == i and word.to == i + 1 }
}

// The words stand for the first `count` that were read, each once and in order.
pub spec fn covers(words: [Word], count: Int) -> Bool {
  if words.is_empty() { return count == 0 }
  words[0].from == 0
    and words[words.size - 1].to == count
    and every i in 1..words.size { words[i - 1].to == words[i].from }
}

pub spec fn respects_marks(word: Word, read: [Word]) -> Bool {
  word.from < word.to <= read.size
    and word.role == read[word.from].role
    and (word.role is not :protected or word.text == read[word.from].text)
    and (word.to == word.from + 1
      or every i in word.from..word.to { read[i].role is :fixed | :inserted })
}

fn elision(word: Word, next: Word, rules: Rules) -> Form? {
  claim (result is not none) == should_elide(word, next, rules)
  claim if result is some(form) { rules.elides_to(word.key, next.key, next.sound, form) }
  claim if rules.lists_as_blocking(next.key) or next.sound == :consonant { result is none }

  if not is_at_edge(word) or is_kept(word) or word.gap is :barrier { return none }
  rules.elided(word.key, next.key, next.sound)
}

// It's `next` that has to be at an edge, so that "{name} de le voir" stays as its author wrote it.
fn merger(word: Word, next: Word, rules: Rules) -> Form? {
  claim (result is not none) == should_merge(word, next, rules)
  claim if result is some(form) { rules.merges_to(word.key, next.key, form) }

  if not (is_at_edge(next)
      and is_free_to_merge(word)
      and is_free_to_merge(next)
      and word.gap is :spaces) {
    return none
  }

  rules.merged(word.key, next.key)
}

fn has_to_change(word: Word, next: Word, rules: Rules) -> Bool {
  elision(word, next, rules) is not none or merger(word, next, rules) is not none
}

fn is_free_to_merge(word: Word) -> Bool { word.role is not :pronoun and not is_kept(word) }

fn is_at_edge(word: Word) -> Bool { word.starts_piece or word.ends_piece }

// A capitalized word after the start of a value is part of a name, as in "Minh Le" or "Jack Ma".
fn is_kept(word: Word) -> Bool {
  word.role is :protected
    or word.role is :inserted and not word.starts_piece and spelling.starts_with_capital(word.text)
}

fn elided(word: Word, next: Word, form: Form, capitals: Capitals) -> Word {
  Word { ..word, text: capitals.spell_elided(form.text, word, next), key: form.key }
}

// A merge makes a meeting point after it, unless it's the sentence's last word.
fn merged(first: Word, second: Word, form: Form, capitals: Capitals, is_last: Bool) -> Word {
  Word {
    ..first,
    text: capitals.spell_merged(form.text, first, second),
    key: form.key,
    gap: second.gap,
    ends_piece: not is_last,
    to: second.to,
  }
}

// The word after a merge, which is the last in `done`, now opens its piece. If that means that it
// has to change in turn, it's no longer done, so it's taken out and returned.
fn take_unsettled_opener(edit done: List<Word>, rules: Rules) -> Word? {
  var opener = try done.pop()
  opener.starts_piece = true
  if done.last() is some(next) and has_to_change(opener, next, rules) { return opener }
  done.push(opener)
  none
}

// The words that were read for a merged one. They stay at a meeting point, now that they've met.
fn taken_apart(merged: Word, read: [Word]) -> List<Word> {
  claim result.count(each => not each.starts_piece) <= Int(not merged.starts_piece)

  List.filled_by(merged.to - merged.from, at => Word {
    ..read[merged.from + at],
    starts_piece: at > 0 or merged.starts_piece,
  })
}
