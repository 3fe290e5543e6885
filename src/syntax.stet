// Reads a query as a reader types it.
//
//     query   = terms, separated by spaces
//     term    = ["-"] ["headline:" | "body:"] pattern
//     pattern = phrase | "near/" distance "(" phrase phrase ")"
//     phrase  = a bare word, or any text in double quotes
//
// Other search engines' syntax, such as OR or a wildcard, is refused. If it were read as plain
// words, the search would run all day and miss what its owner wanted.
import scan { Scanner }
import unicode
import ./article { Field }
import ./indexed_text { Distance, Phrase }
import ./search { Pattern, Query, Search, Term }
import ./words

const max_query_size = 1024
const max_query_words = 64
const digits = ascii_set("0123456789")

pub data BadQuery { message: Text }

fn bad(message: Str) -> BadQuery { BadQuery { message } }

pub fn parse_search(name: Str, text: Str) -> Search fails BadQuery {
  Search(name, text, parse(text))
}

// A saved search has to be read as it was when it was accepted, so put any new refusal here, and
// not in `read_query`.
pub fn parse(text: Str) -> Query fails BadQuery {
  if text.size > max_query_size { fail bad("a query can be at most {max_query_size} bytes") }
  if unicode.nfkc(text).has('*') {
    fail bad("there are no wildcards, so add a search for each form of the word")
  }

  for at, part in straighten_quotes(text).split('"').list() {
    if at % 2 == 0 { refuse_operators(unquoted: part) }
  }

  read_query(text)
}

pub fn parse_saved(name: Str, text: Str) -> Search {
  Search(name, text, read_query(text)) catch _ { panic("the syntax still takes what it took") }
}

// Text that's pasted from a document has curly quotes.
fn straighten_quotes(text: Str) -> Text { text.replace("“", `"`).replace("”", `"`) }

fn refuse_operators(unquoted: Str) fails BadQuery {
  var scanner = scan.new(unquoted)
  while not scanner.is_at_end() {
    _ = scanner.eat("-")
    _ = read_field(edit scanner)
    word = scanner.eat_chars_while(is_in_bare_word)
    plain = unicode.nfkc(word).lower_ascii()
    if plain.has('~') or plain.has('^') { fail not_an_operator(word) }
    if is_connector(plain) {
      fail bad("{word} isn't an operator here, so write a near term, as in near/5(oil price)")
    }

    _ = scanner.eat_chars_while(c => not is_in_bare_word(c))
  }
}

// Such as w/5 or pre/3.
fn is_connector(word: Str) -> Bool {
  (start, rest) = word.cut('/')
  distance = rest else return false
  start is "w" | "pre" and not distance.is_empty() and distance.bytes.all(byte => byte.is_digit())
}

fn read_query(text: Str) -> Query fails BadQuery {
  plain = straighten_quotes(text)
  var scanner = scan.new(plain), required = List<Term>(), excluded = List<Term>()
  skip_spaces(edit scanner)
  while not scanner.is_at_end() {
    edit terms = if scanner.eat("-") { excluded } else { required }
    terms.push(read_term(edit scanner))
    if not skip_spaces(edit scanner) and not scanner.is_at_end() {
      fail bad("expected a space before: {scanner.rest}")
    }
  }

  if required.is_empty() { fail bad("a query needs a term that isn't excluded") }
  if (required + excluded).sum(term => term.pattern.keys().size) > max_query_words {
    fail bad("a query can have at most {max_query_words} words")
  }

  Query { required, excluded }
}

// Returns whether there were any.
fn skip_spaces(edit scanner: Scanner) -> ignorable Bool {
  not scanner.eat_chars_while(c => c.is_space()).is_empty()
}

// Consumes `keyword` if it comes next, in either case.
fn eat_keyword(edit scanner: Scanner, keyword: Str) -> Bool {
  next = scanner.rest.first_bytes(keyword.size)
  next.lower_ascii() == keyword and scanner.eat(next)
}

fn read_field(edit scanner: Scanner) -> Field? {
  for field in Field.all {
    if eat_keyword(edit scanner, "{field.name}:") { return field }
  }

  none
}

fn read_term(edit scanner: Scanner) -> Term fails BadQuery {
  only_in = read_field(edit scanner)
  if eat_keyword(edit scanner, "near/") {
    return Term { pattern: read_near(edit scanner), only_in }
  }

  Term { pattern: :phrase(read_phrase(edit scanner)), only_in }
}

fn read_near(edit scanner: Scanner) -> Pattern fails BadQuery {
  usage = bad("near takes a distance of 0 to 1000 and two words or phrases: near/5(oil price)")
  number = scanner.eat_while(digits).to_int() else fail usage
  distance = Distance.of(number) else fail usage
  if not scanner.eat("(") { fail usage }

  var phrases = List<Phrase>()
  skip_spaces(edit scanner)
  while not scanner.eat(")") {
    if scanner.is_at_end() { fail usage }
    phrases.push(read_phrase(edit scanner))
    skip_spaces(edit scanner)
  }

  [a, b] = phrases else fail usage
  :near(a, b, distance)
}

fn read_phrase(edit scanner: Scanner) -> Phrase fails BadQuery {
  rest = scanner.rest
  text = if scanner.eat(`"`) { read_quoted(edit scanner) } else { read_bare(edit scanner) }
  keys = words.keys(text)
  if keys.is_empty() { fail bad("expected a word or a phrase at: {rest}") }
  keys
}

fn read_quoted(edit scanner: Scanner) -> Text fails BadQuery {
  text = scanner.eat_until('"')
  if not scanner.eat(`"`) { fail bad("a quote isn't closed") }
  text
}

fn read_bare(edit scanner: Scanner) -> Text fails BadQuery {
  text = scanner.eat_chars_while(is_in_bare_word)
  is_operator = text is "AND" | "OR" | "NOT" | "NEAR"
  has_sign = unicode.nfkc(text).chars.any(c => c is ':' | '?' | '|')
  if is_operator or has_sign or not before_first_word(text).all(is_plain_prefix) {
    fail not_an_operator(text)
  }

  text
}

fn is_in_bare_word(c: Char) -> Bool { not c.is_space() and c is not '"' | '(' | ')' }

fn not_an_operator(text: Str) -> BadQuery {
  bad("{text} isn't an operator here, so put it in quotes to search for its words")
}

fn before_first_word(text: Str) -> List<Char> {
  chars = text.char_list()
  first = words.split(chars).first() else return []
  chars[..first.span.start]
}

// These can be dropped from the front of a word, as in $5, #metoo or .NET. Anything else there,
// such as a long dash or a «, may be meant to change the search.
fn is_plain_prefix(c: Char) -> Bool {
  c is '#' | '@' | '.' | '+'
    or unicode.category(c) is :currency_symbol
    or unicode.is_default_ignorable(c)
}
