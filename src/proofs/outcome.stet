// Lemmas about `can_make`.
part of outcome

pub proof fn elision_is_justified(
  word: Word,
  form: Form,
  next_key: Text,
  read: [Word],
  rules: Rules,
) {
  require is_justified(word, next_key, read, rules)
  require rules.elides_to(word.key, next_key, sound_at(word.to, read), form)
  claim can_make(form.key, word.from, word.to, next_key, read, rules)
}

pub proof fn merge_is_justified(
  first: Word,
  second: Word,
  form: Form,
  next_key: Text?,
  read: [Word],
  rules: Rules,
) {
  require first.to == second.from, keeps_its_place(first, read), first.gap is :spaces
  require is_justified(first, second.key, read, rules), is_justified(second, next_key, read, rules)
  require rules.merges_to(first.key, second.key, form)
  require not (next_key is some(next)
    and rules.can_elide(second.key, next, sound_at(second.to, read)))
  claim can_make(form.key, first.from, second.to, next_key, read, rules)
}

pub proof fn only_unelided_words_elide(word: Word, next_key: Text?, read: [Word], rules: Rules) {
  require is_justified(word, next_key, read, rules), rules.has_elision(word.key)
  claim is_merged(word) or word.key == read[word.from].key
}

pub proof fn merge_ignores_next(
  first: Word,
  second: Word,
  form: Form,
  next_key: Text?,
  read: [Word],
  rules: Rules,
) {
  require first.to == second.from, keeps_its_place(first, read), first.gap is :spaces
  require is_justified(first, second.key, read, rules), is_justified(second, next_key, read, rules)
  require rules.merges_to(first.key, second.key, form)
  require not is_merged(second), not rules.has_elision(read[second.from].key)
  claim every other: Text? {
    can_make(form.key, first.from, second.to, other, read, rules)
  }
}

pub proof fn justified_words_do_no_harm(words: [Word], read: [Word], rules: Rules) {
  require every word in words { keeps_its_place(word, read) }
  require every i in 1..words.size { words[i - 1].to == words[i].from }
  require every i, word in words {
    is_justified(word, key_after(word, words.get(i + 1)), read, rules)
  }

  claim every i in 1..words.size { not merged_too_soon(words[i - 1], words[i], read, rules) } by {
    if words[i - 1].gap is not :barrier {
      last_word_elides_first(
        words[i - 1].key,
        words[i - 1].from,
        words[i - 1].to,
        words[i].key,
        read,
        rules,
      )
    }
  }

  claim every i in 1..words.size {
    if rules.lists_as_blocking(words[i].key) or words[i].sound == :consonant {
      is_unelided(words[i - 1], read, rules)
    }
  } by {
    if words[i - 1].gap is not :barrier {
      next_word_blocks(
        words[i - 1].key,
        words[i - 1].from,
        words[i - 1].to,
        words[i].key,
        read,
        rules,
      )
    }
  }

  claim every i, word in words { is_unchanged_or_named(word, read, rules) } by {
    only_named_words_change(
      word.key,
      word.from,
      word.to,
      key_after(word, words.get(i + 1)),
      read,
      rules,
    )
  }
}

proof fn last_word_elides_first(
  key: Text,
  from: Int,
  to: Int,
  next: Text,
  read: [Word],
  rules: Rules,
) {
  require can_make(key, from, to, next, read, rules)
  decreases to - from
  claim if to > from + 1 and rules.can_elide(read[to - 1].key, next, sound_at(to, read)) {
    rules.merges_once_elided(read[to - 1].key)
  }

  prove every cut in from + 1..to - 1 {
    every rule in rules.merges {
      if can_make(rule.second_key, cut, to, next, read, rules)
          and rules.can_elide(read[to - 1].key, next, sound_at(to, read)) {
        rules.merges_once_elided(read[to - 1].key)
      }
    }
  } by {
    last_word_elides_first(rule.second_key, cut, to, next, read, rules)
  }
}

proof fn next_word_blocks(key: Text, from: Int, to: Int, next: Text, read: [Word], rules: Rules) {
  require can_make(key, from, to, next, read, rules)
  require rules.lists_as_blocking(next) or sound_at(to, read) == :consonant
  decreases to - from
  claim can_make(key, from, to, none, read, rules)

  prove every cut in from + 1..to {
    every rule in rules.merges {
      if can_make(rule.second_key, cut, to, next, read, rules) {
        can_make(rule.second_key, cut, to, none, read, rules)
      }
    }
  } by {
    next_word_blocks(rule.second_key, cut, to, next, read, rules)
  }
}

proof fn only_named_words_change(
  key: Text,
  from: Int,
  to: Int,
  next_key: Text?,
  read: [Word],
  rules: Rules,
) {
  require can_make(key, from, to, next_key, read, rules)
  decreases to - from
  claim if to > from + 1 or key != read[from].key or rules.names(key) {
    every i in from..to { rules.names(read[i].key) }
  }

  prove every cut in from + 1..to {
    every rule in rules.merges {
      if can_make(rule.first_key, from, cut, rule.second_key, read, rules)
          and can_make(rule.second_key, cut, to, next_key, read, rules) {
        every i in from..to { rules.names(read[i].key) }
      }
    }
  } by {
    only_named_words_change(rule.first_key, from, cut, rule.second_key, read, rules)
    only_named_words_change(rule.second_key, cut, to, next_key, read, rules)
  }
}
