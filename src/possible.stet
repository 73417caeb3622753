// Which cases are possible. The comparisons of one signal aren't independent, since no reading is
// under 60 and over 80 at once.
part possible_lemmas

import ./comparison { Comparison, Side, numbers_are_ordered, side_of }
import ./diagram { TooComplex }
import ./evidence { Record, differ_only_in }
import ./expression { Input, Operator, Term, compared_signals, meaning }
import ./number { Number }

// There's a number below every limit, and one between any two, so those needn't be worked out.
pub type Reading = lowest | exactly(Number) | just_above(Number)

fn Reading.side_of(self, limit: Number) -> Side {
  match self {
    :lowest => :below
    :exactly(number) => side_of(number, limit)
    :just_above(number) => if side_of(number, limit) is :below { :below } else { :above }
  }
}

fn Reading.meets(self, comparison: Comparison) -> Bool {
  comparison.relation.holds_on(@side_of(comparison.limit))
}

// Whether this reading of `signal` gives each of its comparisons the value that `values` has.
pub spec fn Reading.gives(self, inputs: [Input], signal: Text, values: [Bool]) -> Bool {
  opaque

  every at, input in inputs {
    if input.signal == signal and input.comparison is some(comparison) {
      values.get(at) == @meets(comparison)
    }
  }
}

pub spec fn has_reading(inputs: [Input], signal: Text, values: [Bool]) -> Bool {
  opaque

  any reading: Reading { reading.gives(inputs, signal, values) }
}

pub spec fn is_possible(inputs: [Input], values: [Bool]) -> Bool {
  opaque

  every input in inputs {
    input.comparison is none or has_reading(inputs, input.signal, values)
  }
}

// The comparisons of one signal, each with its input's position.
pub type Signal { pub readonly input_count: Size, comparisons: List<(Size, Comparison)> }
  claim every each in @comparisons { each.0 < @input_count }

pub fn Signal.is_compared(self) -> Bool { not @comparisons.is_empty() }

spec fn agrees(comparisons: [(Size, Comparison)], reading: Reading, values: [Bool]) -> Bool {
  every each in comparisons { values.get(each.0) == reading.meets(each.1) }
}

pub spec fn Signal.has_reading(self, values: [Bool]) -> Bool {
  opaque

  any reading: Reading { agrees(@comparisons, reading, values) }
}

pub fn Signal.new(inputs: [Input], name: Text) -> Signal {
  claim result.input_count == inputs.size
  claim result.is_compared()
    == any input in inputs { input.signal == name and input.comparison is not none }
  claim every values: List<Bool> {
    result.has_reading(values) == has_reading(inputs, name, values)
  }

  var comparisons = List<(Size, Comparison)>()
  for at, input in inputs {
    invariant every each in comparisons {
      each.0 < at and inputs[each.0].signal == name and inputs[each.0].comparison == each.1
    }

    invariant every done in 0..at {
      if inputs[done].signal == name and inputs[done].comparison is some(comparison) {
        comparisons.has((done, comparison))
      }
    }

    if input.signal == name and input.comparison is some(comparison) {
      comparisons.push((at, comparison))
    }
  }

  Signal { input_count: inputs.size, comparisons }
}

pub fn signals_of(inputs: [Input]) -> List<Signal> {
  claim every signal in result { signal.input_count == inputs.size and signal.is_compared() }
  claim every values: List<Bool> {
    is_possible(inputs, values) == every signal in result { signal.has_reading(values) }
  }

  compared_signals(inputs).map(name => Signal.new(inputs, name))
}

// The highest limit that `values` don't let the reading be below.
fn Signal.floor(self, values: [Bool]) -> Number? {
  require values.size == @input_count
  claim every each in @comparisons {
    values[each.0] == Reading.lowest.meets(each.1)
      or (result is some(floor) and side_of(each.1.limit, floor) is not :above)
  }

  claim if result is some(floor) {
    any each in @comparisons {
      each.1.limit == floor and values[each.0] != Reading.lowest.meets(each.1)
    }
  }

  var floor: Number? = none
  for done, (at, comparison) in @comparisons {
    invariant every each in @comparisons[..done] {
      values[each.0] == Reading.lowest.meets(each.1)
        or (floor is some(highest) and side_of(each.1.limit, highest) is not :above)
    }

    if Reading.lowest.meets(comparison) == values[at] { continue }
    if floor is some(highest) and side_of(comparison.limit, highest) is not :above { continue }
    prove every each in @comparisons {
      if floor is some(highest) and side_of(each.1.limit, highest) is not :above {
        side_of(each.1.limit, comparison.limit) is :below
      }
    } by {
      if floor is some(highest) {
        numbers_are_ordered(each.1.limit, highest, comparison.limit)
        numbers_are_ordered(highest, comparison.limit, highest)
      }
    }

    proof numbers_are_ordered(comparison.limit, comparison.limit, comparison.limit)
    floor = comparison.limit
  }

  floor
}

fn Signal.is_given_by(self, reading: Reading, values: [Bool]) -> Bool {
  require values.size == @input_count
  claim result == agrees(@comparisons, reading, values)

  @comparisons.all(((at, comparison)) => reading.meets(comparison) == values[at])
}

// If any reading gives these values, one that's as low as they allow does.
pub fn Signal.allows(self, values: [Bool]) -> Bool {
  require values.size == @input_count
  claim result == @has_reading(values)

  floor = @floor(values) else return true
  prove every reading: Reading {
    if agrees(@comparisons, reading, values) {
      agrees(@comparisons, reading.lowered_to(floor), values)
    }
  } by {
    prove every each in @comparisons {
      values.get(each.0) == reading.lowered_to(floor).meets(each.1)
    } by {
      lowering_keeps_sides(reading, floor, each.1.limit)
    }
  }

  @is_given_by(:exactly(floor), values) or @is_given_by(:just_above(floor), values)
}

fn join(operator: Operator, take so_far: Term?, take next: Term) -> Term {
  if take so_far is some(earlier) { :joined(operator, earlier, next) } else { next }
}

// A term that holds for just the values that `reading` gives.
fn Signal.term_for(self, reading: Reading) -> Term {
  require @is_compared()
  claim result.is_within(@input_count)
  claim every values: List<Bool> {
    if values.size == @input_count {
      meaning(result, values) == agrees(@comparisons, reading, values)
    }
  }

  var term: Term? = none
  for done, (at, comparison) in @comparisons {
    invariant (term is none) == (done == 0)
    invariant if term is some(so_far) {
      so_far.is_within(@input_count) and every values: List<Bool> {
        if values.size == @input_count {
          meaning(so_far, values) == agrees(@comparisons[..done], reading, values)
        }
      }
    }

    term = join(:both, term, if reading.meets(comparison) { :input(at) } else { :opposite(at) })
  }

  term else panic("there's a comparison")
}

pub spec fn Signal.is_ruled_by(self, rule: Term) -> Bool {
  rule.is_within(@input_count) and every values: List<Bool> {
    if values.size == @input_count { meaning(rule, values) == @has_reading(values) }
  }
}

// Whether the lowest reading, or one that's at or just above one of `limits`, gives these values.
spec fn Signal.has_reading_near(self, limits: [(Size, Comparison)], values: [Bool]) -> Bool {
  agrees(@comparisons, :lowest, values) or any each in limits {
    agrees(@comparisons, :exactly(each.1.limit), values)
      or agrees(@comparisons, :just_above(each.1.limit), values)
  }
}

// A term that holds for just the values that this signal allows. Its size is about twice the square
// of the number of comparisons.
pub fn Signal.rule(self, max_steps: Size = diagram.default_max_steps) -> Term {
  require @is_compared()
  claim if succeeds { @is_ruled_by(result) }

  if @comparisons.size > (max_steps / 2).isqrt() { fail TooComplex {} }

  var rule = @term_for(:lowest)
  for done, (_, comparison) in @comparisons {
    invariant rule.is_within(@input_count) and every values: List<Bool> {
      if values.size == @input_count {
        meaning(rule, values) == @has_reading_near(@comparisons[..done], values)
      }
    }

    rule = :joined(:either, rule, @term_for(:exactly(comparison.limit)))
    rule = :joined(:either, rule, @term_for(:just_above(comparison.limit)))
  }

  prove every values: List<Bool> {
    if values.size == @input_count {
      @has_reading(values) == @has_reading_near(@comparisons, values)
    }
  } by {
    prove @allows(values) == @has_reading(values)
  }

  rule
}
