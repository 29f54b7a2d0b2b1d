// Applies the rules to a sentence's words. Nothing here knows about markup.
import ./rules { Form, Rules }
import ./sentence { Word }
import ./spelling

// Works from the last word to the first, so each word meets one that's already in its final form.
pub fn settle(words: [Word], rules: Rules) -> List<Word> {
  var pending = copy words, done = List<Word>()
  while pending.pop() is some(word) {
    if done.last() is some(next) and elision(word, next, rules) is some(form) {
      pending.push(respelled(word, form, next))
    } else {
      done.push(word)
    }
  }

  done.reverse()
  done
}

fn elision(word: Word, next: Word, rules: Rules) -> Form? {
  if not is_at_edge(word) or is_kept(word) or word.gap is :barrier { return none }
  rules.elided(word.key, next.key)
}

fn is_at_edge(word: Word) -> Bool { word.starts_piece or word.ends_piece }

// A capitalized word after the start of a value is part of a name, as in "Minh Le" or "Jack Ma".
fn is_kept(word: Word) -> Bool {
  word.role is :protected
    or word.role is :inserted and not word.starts_piece and spelling.starts_with_capital(word.text)
}

fn respelled(word: Word, form: Form, next: Word) -> Word {
  Word { ..word, text: spelling.with_capitals_of(form.text, word.text, next.text), key: form.key }
}
