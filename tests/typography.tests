// Tries every way that a word, a mark or a break can be written. The lists here come from the
// standards and from usage, and not from the code.
import elision
import ../demo/french
import ./french as examples { filled }

const small_words: List<Text> =
  french.elisions.map(rule => rule.word) + ["à", "les", "des", "lequel"]

// The symbols that RFC 3986 allows in a link and RFC 5322 in an e-mail address, apart from the
// apostrophe, and then the dots of Catalan and of inclusive French.
const inner_symbols = "-._~:/?#[]@!$&()*+,;=%^`\{|}·•‧∙⋅⸱・"

test "a word or an address stays whole, whatever symbols are inside it" {
  rules = french.rules()
  symbols = inner_symbols.char_list().map(symbol => "{symbol}")
  for inside in symbols + symbols.flat_map(first => symbols.map(second => first + second)) {
    for small in small_words {
      for value in ["x{inside}{small}", "{small}{inside}x", "{small}{inside}<b>{small}</b>"] {
        expect elision.resolve([:fixed("à "), :inserted(value), :fixed(" à Paris")], rules)
          == "à {value} à Paris"
      }
    }
  }
}

test "a small word still changes after a symbol that isn't inside a word" {
  start = each("(", "*", "a (", "a, ", "a – ", "a–", "a—", "a…", "a→", "a«", "a<br>(")
  expect filled("{start}de [Anne]") == "{start}d'Anne"
  end = each("?", ".", ")", ", a", "?) a", "—a", "?<br>a")
  expect filled("à [lequel]{end}") == "auquel{end}"
}
