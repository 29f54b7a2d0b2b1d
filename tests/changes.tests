// Judges a resolved sentence by searching for a way that the rules could have made it. It doesn't
// say when a rule should apply, only that every difference is one that a rule allows.
import elision { Elision, Merge, Piece }
import unicode
import ../demo/french
import ../src/markup

// A word or a punctuation mark, with the spaces after it.
data Token {
  seen: Text = "",
  written: Text = "",
  spaces: Text = "",
  piece: Int = 0,
  has_pronoun: Bool = false,
  has_title: Bool = false,
}

pub data Language { elisions: List<Elision>, merges: List<Merge> }

fn is_in_word(char: Char) -> Bool {
  unicode.is_letter(char) or char is '0'..='9' | '-' | '\u{301}'
}

fn tokens_of(pieces: [Piece]) -> List<Token> {
  source = pieces.map(piece => piece.text()).join("")
  owners = List.filled_by(pieces.size, at => List.filled(pieces[at].text().size, at)).join([])
  var tokens: List<Token> = [Token {}], is_open = false
  for glyph in markup.read(source).glyphs {
    continues = is_open and (is_in_word(glyph.char) or glyph.char is '\'' | '’')
    if glyph.follows_break or not (continues or glyph.char.is_space()) {
      tokens.push(Token { piece: owners[glyph.start] })
    }

    is_open = is_in_word(glyph.char)
    edit token = tokens[tokens.size - 1]
    if glyph.char.is_space() {
      token.spaces.add(source[glyph.start..glyph.end])
      continue
    }

    token.seen.push_char(glyph.char)
    token.written.add(source[glyph.start..glyph.end])
    for owner in owners[glyph.start..glyph.end] {
      if pieces[owner] is :pronoun(_) { token.has_pronoun = true }
      if pieces[owner] is :protected(_) { token.has_title = true }
    }
  }

  tokens
}

fn plain(word: Str) -> Text { unicode.lower(word).replace("’", "'") }

// Every single word that the rules could turn these into.
fn outcomes(tokens: [Token], language: Language) -> List<Text> {
  var found: List<Text> = if tokens is [only] { [plain(only.seen)] } else { [] }
  for cut in 1..tokens.size {
    firsts = outcomes(tokens[..cut], language)
    if firsts.is_empty() { continue }
    seconds = outcomes(tokens[cut..], language)
    for merge in language.merges {
      if firsts.has(plain(merge.first)) and seconds.has(plain(merge.second)) {
        found.push_unique(plain(merge.becomes))
      }
    }
  }

  elided = language.elisions.filter(rule => found.has(plain(rule.word)))
  found + elided.map(rule => plain(rule.becomes))
}

fn may_replace(new: Token, given: [Token], language: Language) -> Bool {
  if new.piece != given[0].piece { return false }
  if given is [only] and plain(only.seen) == plain(new.seen) { return new == only }
  if given.any(token => token.has_title or token.has_pronoun and given.size > 1) { return false }

  is_joined = plain(new.seen).ends_with("'") and new.spaces == ""
  (is_joined or given.any(token => token.spaces == new.spaces))
    and outcomes(given, language).has(plain(new.seen))
}

fn can_be_matched(given: [Token], resolved: [Token], language: Language) -> Bool {
  new = resolved.first() else return given.is_empty()
  for count in 1..=given.size - resolved.size + 1 {
    if may_replace(new, given[..count], language)
        and can_be_matched(given[count..], resolved[1..], language) {
      return true
    }
  }

  false
}

// Whether only the rules' small words and their spaces differ, with no pronoun merged and no word
// of a title changed.
pub fn is_allowed(given: [Piece], resolved: [Piece], language: Language) -> Bool {
  can_be_matched(tokens_of(given), tokens_of(resolved), language)
}

pub const french_language = Language { elisions: french.elisions, merges: french.merges }

fn is_allowed_in_french(given: [Piece], resolved: [Piece]) -> Bool {
  is_allowed(given, resolved, french_language)
}

test is_allowed_in_french {
  [:fixed("de "), :inserted("le chat")], [:fixed("du "), :inserted("chat")] => true
  [:fixed("de "), :pronoun("le chat")], [:fixed("du "), :pronoun("chat")]   => false
  [:fixed("de "), :inserted("le chat")], [:fixed(""), :inserted("du chat")] => false
  [:pronoun("le "), :fixed("aider")], [:pronoun("l'"), :fixed("aider")]     => true
  [:protected("le "), :fixed("ami")], [:protected("l'"), :fixed("ami")]     => false
  [:fixed("de des amis")], [:fixed("d'amis")]                               => true
  [:fixed("grande amie")], [:fixed("grand'amie")]                           => false
  [:fixed("&agrave; Paris")], [:fixed("à Paris")]                           => false
  [:fixed("à&nbsp;Paris")], [:fixed("à Paris")]                             => false
  [:fixed("de le chat.")], [:fixed("du chat")]                              => false
  [:fixed("de le chat")], [:fixed("du  chat")]                              => false
}
