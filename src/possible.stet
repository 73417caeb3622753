// Which cases are possible. The comparisons of one signal aren't independent, since no reading is
// under 60 and over 80 at once.
import ./comparison { Comparison, Side, side_of }
import ./diagram { TooComplex }
import ./expression { Input, Operator, Term }
import ./number { Number }

// There's a number below every limit, and one between any two, so those needn't be worked out.
pub type Reading = lowest | exactly(Number) | just_above(Number)

fn Reading.side_of(self, limit: Number) -> Side {
  match self {
    :lowest => :below
    :exactly(number) => side_of(number, limit)
    :just_above(number) => if side_of(number, limit) is :below { :below } else { :above }
  }
}

fn Reading.meets(self, comparison: Comparison) -> Bool {
  comparison.relation.holds_on(@side_of(comparison.limit))
}

// Whether this reading of `signal` gives each of its comparisons the value that `values` has.
pub spec fn Reading.gives(self, inputs: [Input], signal: Text, values: [Bool]) -> Bool {
  every at, input in inputs {
    if input.signal == signal and input.comparison is some(comparison) {
      values.get(at) == @meets(comparison)
    }
  }
}

pub spec fn has_reading(inputs: [Input], signal: Text, values: [Bool]) -> Bool {
  any reading: Reading { reading.gives(inputs, signal, values) }
}

pub spec fn is_possible(inputs: [Input], values: [Bool]) -> Bool {
  every input in inputs { has_reading(inputs, input.signal, values) }
}

// The comparisons of one signal, each with its input's position.
pub type Signal { comparisons: List<(Size, Comparison)> }

pub fn Signal.new(inputs: [Input], name: Text) -> Signal {
  var comparisons = List<(Size, Comparison)>()
  for at, input in inputs {
    if input.signal == name and input.comparison is some(comparison) {
      comparisons.push((at, comparison))
    }
  }

  Signal { comparisons }
}

// The highest limit that `values` don't let the reading be below.
fn Signal.floor(self, values: [Bool]) -> Number? {
  var floor: Number? = none
  for (at, comparison) in @comparisons {
    if comparison.relation.holds_on(:below) == values[at] { continue }
    if floor is some(highest) and side_of(comparison.limit, highest) is not :above { continue }
    floor = comparison.limit
  }

  floor
}

fn Signal.is_given_by(self, reading: Reading, values: [Bool]) -> Bool {
  @comparisons.all(((at, comparison)) => reading.meets(comparison) == values[at])
}

// If any reading gives these values, one that's as low as they allow does.
pub fn Signal.allows(self, values: [Bool]) -> Bool {
  floor = @floor(values) else return true
  @is_given_by(:exactly(floor), values) or @is_given_by(:just_above(floor), values)
}

fn join(operator: Operator, take so_far: Term?, take next: Term) -> Term {
  if take so_far is some(earlier) { :joined(operator, earlier, next) } else { next }
}

// A term that holds for just the values that `reading` gives.
fn Signal.term_for(self, reading: Reading) -> Term {
  var term: Term? = none
  for (at, comparison) in @comparisons {
    term = join(:both, term, if reading.meets(comparison) { :input(at) } else { :opposite(at) })
  }

  term else panic("a signal that isn't compared needs no rule")
}

// A term that holds for just the values that this signal allows. Its size is about twice the square
// of the number of comparisons.
pub fn Signal.rule(self, max_steps: Size = diagram.default_max_steps) -> Term {
  if 2 * @comparisons.size * @comparisons.size > max_steps { fail TooComplex {} }

  var rule = @term_for(:lowest)
  for (_, comparison) in @comparisons {
    rule = :joined(:either, rule, @term_for(:exactly(comparison.limit)))
    rule = :joined(:either, rule, @term_for(:just_above(comparison.limit)))
  }

  rule
}
