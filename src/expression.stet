// A decision's yes-or-no expression: how it's written, and what it means.
import scan
import ./comparison { Comparison, Relation }
import ./number { parse_number }

// One condition: a yes-or-no signal, or a comparison of a signal's reading.
pub data Input { signal: Text, comparison: Comparison? = none }

// The signals that are compared, each once, in the order that they first appear.
pub spec fn compared_in(inputs: [Input]) -> [Text] {
  opaque

  claim every input in inputs { input.comparison is none or result.has(input.signal) }
  claim every signal in result {
    any input in inputs { input.signal == signal and input.comparison is not none }
  }

  last = inputs.last() else return []
  earlier = compared_in(inputs[..inputs.size - 1])
  if last.comparison is none or earlier.has(last.signal) {
    earlier
  } else {
    earlier + [last.signal]
  }
}

pub fn compared_signals(inputs: [Input]) -> List<Text> {
  claim result == compared_in(inputs)

  var signals = List<Text>()
  for input in inputs {
    if input.comparison is not none { signals.push_unique(input.signal) }
  }

  signals
}

// An input is known by its position in `Expression.inputs`.
pub type Term =
  | input(Size)
  | opposite(Size)  // `n2 <= 55`, where the input is `n2 > 55`
  | negated(Term)
  | joined(Operator, Term, Term)

pub type Operator = both | either | exactly_one

pub table Operator.apply(self, left: Bool, right: Bool) -> Bool {
  :both        | true  | true  => true
  :both        | _     | _     => false
  :either      | false | false => false
  :either      | _     | _     => true
  :exactly_one | true  | false => true
  :exactly_one | false | true  => true
  :exactly_one | _     | _     => false
}

pub type Expression {
  pub readonly text: Text,
  pub readonly inputs: List<Input>,  // each once, as it first appears and in that order
  pub readonly root: Term,
}
  claim @root.is_within(@inputs.size)
  // Only the text is saved, so it has to give the same expression when it's read again.
  claim is_text_of(@text, @inputs, @root)

spec fn is_text_of(text: Str, inputs: [Input], root: Term) -> Bool {
  opaque

  text == text.trim()
    and structure_of(text) is some(parsed)
    and parsed.0 == inputs
    and parsed.1 == root
}

// Whether each input's position is below `count`.
pub spec fn Term.is_within(self, count: Int) -> Bool {
  match self {
    :input(at) | :opposite(at) => at < count
    :negated(inner) => inner.is_within(count)
    :joined(_, left, right) => left.is_within(count) and right.is_within(count)
  }
}

proof fn stays_within(term: Term, count: Int, larger: Int) {
  about term.is_within(count), term.is_within(larger)
  claim if term.is_within(count) and count <= larger { term.is_within(larger) }
}

// Spacing, the spelling of operators and numbers, and parentheses that change nothing don't make a
// difference.
pub fn Expression.is_same_as(self, other: Expression) -> Bool {
  @inputs == other.inputs and @root == other.root
}

// What the claims mean by the outcome that an expression gives.
pub spec fn meaning(term: Term, values: [Bool]) -> Bool {
  match term {
    :input(at) => at < values.size and values[at]
    :opposite(at) => not (at < values.size and values[at])
    :negated(inner) => not meaning(inner, values)
    :joined(:both, left, right) => meaning(left, values) and meaning(right, values)
    :joined(:either, left, right) => meaning(left, values) or meaning(right, values)
    :joined(:exactly_one, left, right) => meaning(left, values) != meaning(right, values)
  }
}

pub fn Term.evaluate(self, values: [Bool]) -> Bool {
  proved require @is_within(values.size)
  claim never panics except ["deep recursion"]
  claim result == meaning(self, values)

  match self {
    :input(at) => values[at]
    :opposite(at) => not values[at]
    :negated(inner) => not inner.evaluate(values)
    :joined(operator, left, right) => operator.apply(left.evaluate(values), right.evaluate(values))
  }
}

const name_bytes = ascii_set_where(c => c is 'a'..='z' | 'A'..='Z' | '0'..='9' | '_' | '.')
const limit_bytes = ascii_set_where(c => name_bytes.has(c) or c is '+' | '-')
const reserved_words: List<Text> = ["and", "or", "xor", "not", "true", "false"]

pub fn is_name(word: Str) -> Bool {
  first = word.get(0) else return false
  (first.is_letter() or first == '_')
    and word.bytes.all(byte => name_bytes.has(byte))
    and not reserved_words.has(word.lower_ascii())
}

// `offset` counts the bytes of the expression that come before the mistake.
pub data SyntaxError { offset: Size, message: Text }

pub fn parse(text: Str) -> Expression {
  claim if succeeds { result.text == text.trim() }

  trimmed = text.trim()
  (inputs, root) = parse_trimmed(trimmed) catch e {
    indent = text.size - text.trim_start().size
    fail SyntaxError {
      ..e,
      offset: if e.offset < trimmed.size { indent + e.offset } else { text.size },
    }
  }

  Expression { text: trimmed, inputs, root }
}

pub proof fn text_reads_back(expression: Expression) { claim parse(expression.text) == expression }

fn structure_of(text: Str) -> (List<Input>, Term)? {
  parse_trimmed(text) catch _ { return none }
}

// A comparison binds tightest. Then the order is that of IEC 61131-3: `not`, `and`, `xor` and `or`.
fn parse_trimmed(text: Str) -> (List<Input>, Term) {
  var parser = Parser { scanner: scan.new(text) }
  root = parser.disjunction() catch TooDeep(_) { fail parser.error("this is nested too deeply") }
  if parser.scanner.skip_to_token() is not none {
    fail parser.error("expected `and`, `or`, `xor` or the end of the line")
  }

  (parser.positions.keys(), root)
}

type Parser {
  scanner: scan.Scanner,
  positions: Map<Input, Size> = Map(),
  is_compared: Map<Text, Bool> = Map(),  // by the signal's name
}
  claim every _, position in @positions { position < @positions.size }

fn Parser.error(self, message: Str) -> SyntaxError {
  SyntaxError { offset: @scanner.offset(), message }
}

fn Parser.eat_keyword(edit self, keyword: Str) -> Bool {
  var ahead = @scanner
  if not ahead.eat_word(name_bytes).equals_no_case_ascii(keyword) { return false }
  @scanner = ahead
  true
}

fn Parser.disjunction(edit self) -> Term {
  claim if succeeds {
    result.is_within(@positions.size) and old @positions.size <= @positions.size
  }

  var term = @exclusion()
  while @eat_keyword("or") or @scanner.eat_token("||") {
    term = :joined(:either, term, @exclusion())
  }

  term
}

fn Parser.exclusion(edit self) -> Term {
  claim if succeeds {
    result.is_within(@positions.size) and old @positions.size <= @positions.size
  }

  var term = @conjunction()
  while @eat_keyword("xor") { term = :joined(:exactly_one, term, @conjunction()) }
  term
}

fn Parser.conjunction(edit self) -> Term {
  claim if succeeds {
    result.is_within(@positions.size) and old @positions.size <= @positions.size
  }

  var term = @operand()
  while @eat_keyword("and") or @scanner.eat_token("&&") { term = :joined(:both, term, @operand()) }
  term
}

fn Parser.operand(edit self) -> Term {
  max_depth 1000  // Deeper input is refused before it can overflow the stack.
  claim if succeeds {
    result.is_within(@positions.size) and old @positions.size <= @positions.size
  }

  if @eat_keyword("not") or @scanner.eat_token("!") { return :negated(@operand()) }
  if @scanner.eat_token("(") {
    inner = @disjunction()
    if not @scanner.eat_token(")") { fail @error("expected `and`, `or`, `xor` or `)`") }
    return inner
  }

  @condition()
}

fn Parser.condition(edit self) -> Term {
  claim if succeeds {
    result.is_within(@positions.size) and old @positions.size <= @positions.size
  }

  offset = @scanner.offset()
  signal = @scanner.eat_word(name_bytes)
  if not is_name(signal) {
    fail SyntaxError { offset, message: "expected the name of an input" }
  }

  comparison = @comparison()
  is_compared = comparison is not none
  if @is_compared.get_or_insert(signal, is_compared) != is_compared {
    fail SyntaxError { offset, message: "{signal} is used both by itself and in a comparison" }
  }

  if comparison is some(written)
      and @positions.get(Input { signal, comparison: written.opposite() }) is some(position) {
    return :opposite(position)
  }

  next_position = @positions.size
  :input(@positions.get_or_insert(Input { signal, comparison }, next_position))
}

// What follows a signal's name, if it's compared.
fn Parser.comparison(edit self) -> Comparison? {
  for relation in Relation.all {
    if not @scanner.eat_token(relation.symbol) { continue }

    _ = @scanner.skip_to_token()
    offset = @scanner.offset()
    limit = parse_number(@scanner.eat_word(limit_bytes))
      else fail SyntaxError { offset, message: "expected a number" }

    return Comparison { relation, limit }
  }

  none
}
