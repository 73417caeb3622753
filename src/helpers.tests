// What the tests of several modules share.
import ./expression { Expression }

// The signal of each input.
pub fn names_in(parsed: Expression) -> List<Text> { parsed.inputs.map(input => input.signal) }

// Reads "101" as [true, false, true].
pub fn bits(digits: Str) -> List<Bool> { digits.bytes.map(digit => digit == '1') }

// Every combination of `count` values, counting up in binary.
pub fn all_values(count: Size) -> List<List<Bool>> {
  List.filled_by(1 << count, n => bits(n.to_radix(2, count)))
}

// An expression for tests to generate. It has few names, so that they often repeat, and it works
// out its outcome without any of the program's code.
pub type Name = a | b | c | d | e

pub type Formula =
  | name(Name)
  | opposite(Formula)
  | all_of(Formula, Formula)
  | any_of(Formula, Formula)
  | one_of(Formula, Formula)

pub fn Formula.written(self) -> Text {
  match self {
    :name(name) => name.name
    :opposite(inner) => "not {inner.written()}"
    :all_of(left, right) => "({left.written()} and {right.written()})"
    :any_of(left, right) => "({left.written()} or {right.written()})"
    :one_of(left, right) => "({left.written()} xor {right.written()})"
  }
}

// From left to right, with repeats.
pub fn Formula.names(self) -> List<Text> {
  match self {
    :name(name) => [name.name]
    :opposite(inner) => inner.names()
    :all_of(left, right) | :any_of(left, right) | :one_of(left, right) =>
      left.names() + right.names()
  }
}

// `values` has the value of each of `names`.
pub fn Formula.holds(self, names: [Text], values: [Bool]) -> Bool {
  match self {
    :name(name) => values[names.find_where(each => each == name.name) else panic("no such name")]
    :opposite(inner) => not inner.holds(names, values)
    :all_of(left, right) => left.holds(names, values) and right.holds(names, values)
    :any_of(left, right) => left.holds(names, values) or right.holds(names, values)
    :one_of(left, right) => left.holds(names, values) != right.holds(names, values)
  }
}

// The number of places where two lists of values differ.
pub fn changes(first: [Bool], second: [Bool]) -> Int {
  var count = 0
  for at, value in first {
    if value != second[at] { count += 1 }
  }

  count
}

// Every combination of values at which flipping `input` changes the outcome.
pub fn Formula.deciding_values(self, names: [Text], input: Size) -> List<List<Bool>> {
  all_values(names.size).filter(values => {
    var other = copy values
    other[input] = not other[input]
    @holds(names, values) != @holds(names, other)
  })
}

// A comparison for tests to generate. It has few signals and limits, so that they often meet, and
// it works out its value without any of the program's code.
pub data Check { signal: Gauge, sign: Sign, limit: Limit }
pub type Gauge = p | q
pub type Limit = Int where -1 <= it <= 1

pub table Sign | written: Str | opposite: Sign {
  lt           | "<"          | :ge
  le           | "<="         | :gt
  gt           | ">"          | :le
  ge           | ">="         | :lt
  eq           | "=="         | :ne
  ne           | "!="         | :eq
}

pub fn Check.written(self) -> Text { "{@signal.name}{@sign.written}{@limit}" }

pub fn Check.opposite(self) -> Check { Check { ..self, sign: @sign.opposite } }

// A reading in halves, which is enough to be at, between and beyond the limits.
pub type Halves = Int where -3 <= it <= 3

// `readings` has one for each gauge.
pub fn Check.holds(self, readings: [Halves]) -> Bool {
  (reading, limit) = (readings[Int(@signal)], 2 * @limit)
  match @sign {
    :lt => reading < limit
    :le => reading <= limit
    :gt => reading > limit
    :ge => reading >= limit
    :eq => reading == limit
    :ne => reading != limit
  }
}

// Leaves out each that repeats an earlier one, or is its opposite.
pub fn conditions_among(checks: [Check]) -> List<Check> {
  var conditions = List<Check>()
  for check in checks {
    if not conditions.has(check.opposite()) { conditions.push_unique(check) }
  }

  conditions
}

// The values that the conditions among `checks` have, for all of the readings.
pub fn possible_values(checks: [Check]) -> Set<List<Bool>> {
  var possible = Set<List<Bool>>()
  for p in -3..=3 {
    for q in -3..=3 {
      possible.add(conditions_among(checks).map(check => check.holds([p, q])))
    }
  }

  possible
}
