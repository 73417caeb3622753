// What the tests of several modules share.
import ./expression { Expression }
import ./number { Number, parse_number }

pub fn number_of(word: Str) -> Number { parse_number(word) else panic("{word} isn't a number") }

// The signal of each input.
pub fn names_in(parsed: Expression) -> List<Text> { parsed.inputs.map(input => input.signal) }

// Reads "101" as [true, false, true].
pub fn bits(digits: Str) -> List<Bool> { digits.bytes.map(digit => digit == '1') }

pub fn digit(value: Bool) -> Text {
  if value { "1" } else { "0" }
}

// Every combination of `count` values, counting up in binary.
pub fn all_values(count: Size) -> List<List<Bool>> {
  List.filled_by(1 << count, n => bits(n.to_radix(2, count)))
}

pub fn any_of(count: Size, part: fn(Size) -> Text) -> Text {
  List.filled_by(count, n => part(n)).join(" or ")
}

// Sensors that each have a flag for being valid, and one for having failed. Each validity flag
// comes twice, far apart, so the expression's diagram doubles in size with every sensor.
pub fn tangled_sensors(count: Size) -> Text {
  any_valid = any_of(count, n => "v{n}")
  any_failed = any_of(count, n => "v{n} and f{n}")
  "({any_valid}) and ({any_failed})"
}

// The names of two decisions, for tests to choose from.
pub type Decision = x | y

// An expression for tests to generate. It has few names, so that they often repeat, and it works
// out its outcome without any of the program's code.
pub type Name = a | b | c | d | e

const letters: List<Text> = ["a", "b", "c", "d", "e"]

pub type Formula =
  | name(Name)
  | opposite(Formula)
  | all_of(Formula, Formula)
  | any_of(Formula, Formula)
  | one_of(Formula, Formula)

// Each name is written as the word at its position.
pub fn Formula.written(self, words: [Text] = letters) -> Text {
  match self {
    :name(name) => words[Int(name)]
    :opposite(inner) => "not {inner.written(words)}"
    :all_of(left, right) => "({left.written(words)} and {right.written(words)})"
    :any_of(left, right) => "({left.written(words)} or {right.written(words)})"
    :one_of(left, right) => "({left.written(words)} xor {right.written(words)})"
  }
}

// From left to right, with repeats.
pub fn Formula.names(self) -> List<Text> {
  match self {
    :name(name) => [name.name]
    :opposite(inner) => inner.names()
    :all_of(left, right) | :any_of(left, right) | :one_of(left, right) =>
      left.names() + right.names()
  }
}

// `values` has the value of each of `names`.
pub fn Formula.holds(self, names: [Text], values: [Bool]) -> Bool {
  match self {
    :name(name) => values[names.find_where(each => each == name.name) else panic("no such name")]
    :opposite(inner) => not inner.holds(names, values)
    :all_of(left, right) => left.holds(names, values) and right.holds(names, values)
    :any_of(left, right) => left.holds(names, values) or right.holds(names, values)
    :one_of(left, right) => left.holds(names, values) != right.holds(names, values)
  }
}

// The number of places where two lists of values differ.
pub fn changes(first: [Bool], second: [Bool]) -> Int {
  var count = 0
  for at, value in first {
    if value != second[at] { count += 1 }
  }

  count
}

// Every combination of values at which flipping `input` changes the outcome.
pub fn Formula.deciding_values(self, names: [Text], input: Size) -> List<List<Bool>> {
  all_values(names.size).filter(values => {
    var other = copy values
    other[input] = not other[input]
    @holds(names, values) != @holds(names, other)
  })
}

// A comparison for tests to generate. It has few signals and limits, so that they often meet, and
// it works out its value without any of the program's code.
pub data Check { signal: Gauge, sign: Sign, limit: Limit }
pub type Gauge = p | q
pub type Limit = Int where -1 <= it <= 1

pub table Sign | written: Str | opposite: Sign {
  lt           | "<"          | :ge
  le           | "<="         | :gt
  gt           | ">"          | :le
  ge           | ">="         | :lt
  eq           | "=="         | :ne
  ne           | "!="         | :eq
}

pub fn Check.written(self) -> Text { "{@signal.name}{@sign.written}{@limit}" }

pub fn Check.opposite(self) -> Check { Check { ..self, sign: @sign.opposite } }

// A reading in halves, which is enough to be at, between and beyond the limits.
pub type Halves = Int where -3 <= it <= 3

// `readings` has one for each gauge.
pub fn Check.holds(self, readings: [Halves]) -> Bool {
  (reading, limit) = (readings[Int(@signal)], 2 * @limit)
  match @sign {
    :lt => reading < limit
    :le => reading <= limit
    :gt => reading > limit
    :ge => reading >= limit
    :eq => reading == limit
    :ne => reading != limit
  }
}

// Leaves out each that repeats an earlier one, or is its opposite. None is a yes-or-no signal.
fn conditions_among(checks: [Check?]) -> List<Check?> {
  var conditions = List<Check?>()
  for check in checks {
    if not conditions.has(check?.opposite()) { conditions.push_unique(check) }
  }

  conditions
}

// The values that the conditions among `checks` have, for all of the readings.
pub fn possible_values(checks: [Check]) -> Set<List<Bool>> {
  conditions = conditions_among(checks.map(check => some(check)))
  Set.of(all_states().map(state => state.values_of(conditions)))
}

// A formula in which a to d stand for comparisons, and e is a yes-or-no signal.
pub data Law { formula: Formula, checks: [Check; 4] }

// All that a law reads at one moment.
pub data State { readings: [Halves; 2], e: Bool }

pub fn all_states() -> List<State> {
  List.filled_by(7 * 7 * 2, n => State { readings: [n % 7 - 3, n / 7 % 7 - 3], e: n >= 7 * 7 })
}

pub fn Law.written(self) -> Text {
  var words = @checks.map(check => check.written())
  words.push("e")
  @formula.written(words)
}

// The comparison that each name stands for, from left to right, or none for e.
pub fn Law.mentions(self) -> List<Check?> {
  @formula.names().map(name => {
    at = letters.find(name) else panic("no such name")
    if at < @checks.size { @checks[at] } else { none }
  })
}

pub fn Law.conditions(self) -> List<Check?> { conditions_among(@mentions()) }

pub fn State.values_of(self, conditions: [Check?]) -> List<Bool> {
  conditions.map(condition => condition?.holds(@readings) else @e)
}

pub fn Law.outcome_in(self, state: State) -> Bool {
  @formula.holds(letters, @checks.map(check => check.holds(state.readings)) + [state.e])
}

// The gauges that it compares, each once, from left to right.
pub fn Law.gauges(self) -> List<Gauge> {
  Set.of(@mentions().filter_map(mention => mention?.signal)).keys()
}

// The reading as a rig might log it, such as -15e-1.
pub fn State.logged(self, gauge: Gauge) -> Text { "{5 * @readings[Int(gauge)]}e-1" }
