// Lemmas about `can_make`.
part of outcome

pub proof fn elision_is_justified(
  word: Word,
  form: Form,
  next_key: Text,
  read: [Word],
  rules: Rules,
) {
  require is_justified(word, next_key, read, rules), rules.elides_to(word.key, next_key, form)
  claim can_make(form.key, word.from, word.to, next_key, read, rules)

  prove is_form_of(form.key, word.key, next_key, rules)
}

pub proof fn merge_is_justified(
  first: Word,
  second: Word,
  form: Form,
  next_key: Text?,
  read: [Word],
  rules: Rules,
) {
  require first.to == second.from, keeps_its_place(first, read), first.gap is :spaces
  require is_justified(first, second.key, read, rules), is_justified(second, next_key, read, rules)
  require rules.merges_to(first.key, second.key, form)
  require not (next_key is some(next) and rules.can_elide(second.key, next))
  claim can_make(form.key, first.from, second.to, next_key, read, rules)
}

pub proof fn only_unelided_words_elide(word: Word, next_key: Text?, read: [Word], rules: Rules) {
  require is_justified(word, next_key, read, rules), rules.has_elision(word.key)
  claim is_merged(word) or word.key == read[word.from].key
}

pub proof fn merge_ignores_next(
  first: Word,
  second: Word,
  form: Form,
  next_key: Text?,
  read: [Word],
  rules: Rules,
) {
  require first.to == second.from, keeps_its_place(first, read), first.gap is :spaces
  require is_justified(first, second.key, read, rules), is_justified(second, next_key, read, rules)
  require rules.merges_to(first.key, second.key, form)
  require not is_merged(second), not rules.has_elision(read[second.from].key)
  claim every other: Text? {
    can_make(form.key, first.from, second.to, other, read, rules)
  }

  prove second.key == read[second.from].key
  prove every other: Text? {
    can_make(form.key, first.from, second.to, other, read, rules)
  } by {
    merge_is_justified(first, second, form, other, read, rules)
  }
}
