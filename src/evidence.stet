// What has been recorded for one expression, and the pairs of records that cover its conditions.
import ./expression { Expression, Input, compared_in, compared_signals, meaning }
import ./number { Number, parse_number }

// Where a record came from. Sessions are numbered from 1, in the order that they were added.
pub data Source { session: Size, line: RowLine }

// Lines are numbered from 1, and the header comes before every row.
pub type RowLine = Size where it >= 2

// A rig repeats a row for as long as nothing moves, so lines are kept as ranges.
pub data LineRange { first: Size, last: Size } where first <= last

pub data Record {
  values: List<Bool>,  // one for each of the expression's inputs
  outcome: Bool,
  source: Source,
  readings: List<Text> = [],  // one for each of its compared signals, as it was logged
}

pub spec fn Record.reading(self, inputs: [Input], signal: Text) -> Number? {
  parse_number(try @readings.get(try compared_in(inputs).find(signal)))
}

// Whether each comparison has the value that its signal's reading gives it.
pub spec fn Record.follows_readings(self, inputs: [Input]) -> Bool {
  opaque

  @values.size == inputs.size
    and @readings.size == compared_in(inputs).size
    and every at, input in inputs {
      if input.comparison is some(comparison) {
        @reading(inputs, input.signal) is some(reading)
          and comparison.holds_for(reading) == @values[at]
      }
    }
}

pub fn Record.fits(self, inputs: [Input]) -> Bool {
  claim result == @follows_readings(inputs)

  signals = compared_signals(inputs)
  if @values.size != inputs.size or @readings.size != signals.size { return false }
  for at, input in inputs {
    comparison = input.comparison else continue
    position = signals.find(input.signal) else return false
    reading = parse_number(@readings[position]) else return false
    if comparison.holds_for(reading) != @values[at] { return false }
  }

  true
}

pub spec fn contradicts(record: Record, expression: Expression) -> Bool {
  record.outcome != meaning(expression.root, record.values)
}

// Both maps hold the first record that had each combination of values.
pub type Evidence {
  pub readonly expression: Expression,
  pub readonly cases: Map<List<Bool>, Record> = Map(),
  pub readonly contradictions: Map<List<Bool>, Record> = Map(),
}
  // A record that contradicts its expression is never counted.
  claim every values, record in @cases {
    record.values == values
      and values.size == @expression.inputs.size
      and record.outcome == meaning(@expression.root, values)
  }
  // One that agrees with it is never kept as a contradiction.
  claim every values, record in @contradictions {
    record.values == values
      and values.size == @expression.inputs.size
      and record.outcome != meaning(@expression.root, values)
  }
  // The readings that a record is shown with are on the sides of the limits that its values say.
  claim every _, record in @cases { record.follows_readings(@expression.inputs) }
  claim every _, record in @contradictions { record.follows_readings(@expression.inputs) }

pub fn Evidence.new(take expression: Expression) -> Evidence { Evidence { expression } }

pub spec fn Evidence.is_empty(self) -> Bool { @cases.is_empty() and @contradictions.is_empty() }

// Whether `record` is one of the cases or contradictions.
pub spec fn Evidence.holds(self, record: Record) -> Bool {
  @cases.get(record.values) == record or @contradictions.get(record.values) == record
}

// Whether a record with these values and this outcome is held, wherever it came from.
pub spec fn Evidence.knows(self, record: Record) -> Bool {
  if contradicts(record, @expression) {
    @contradictions.has(record.values)
  } else {
    @cases.has(record.values)
  }
}

pub type Verdict = new_case | known_case | contradiction

pub spec fn Evidence.verdict_on(self, record: Record) -> Verdict {
  if contradicts(record, @expression) { return :contradiction }
  if @cases.has(record.values) { :known_case } else { :new_case }
}

// Whether `after` is `before`, with `record` at the end if it's the first that has its values.
spec fn keeps_if_first(
  before: Map<List<Bool>, Record>,
  after: Map<List<Bool>, Record>,
  record: Record,
) -> Bool {
  if before.has(record.values) {
    identical(after, before)
  } else {
    after.values() == before.values() + [record]
  }
}

// Whether this is `before` with `record` taken in, and no other change.
pub spec fn Evidence.is_after_adding(self, before: Evidence, record: Record) -> Bool {
  @expression == before.expression
    and if before.verdict_on(record) is :contradiction {
      keeps_if_first(before.contradictions, @contradictions, record)
        and identical(@cases, before.cases)
    } else {
      keeps_if_first(before.cases, @cases, record)
        and identical(@contradictions, before.contradictions)
    }
}

// Whether no case or contradiction of `before` has been lost or altered.
pub spec fn Evidence.extends(self, before: Evidence) -> Bool {
  @expression == before.expression
    and every values, kept in before.cases { @cases.get(values) == kept }
    and every values, kept in before.contradictions { @contradictions.get(values) == kept }
}

pub fn Evidence.add(edit self, record: Record) -> Verdict {
  require record.values.size == @expression.inputs.size
  proved require record.follows_readings(@expression.inputs)
  claim result == (old self).verdict_on(record)
  claim @is_after_adding(old self, record)
  claim @knows(record)

  // No case or contradiction is lost or altered, and none is made up.
  claim @extends(old self)
  claim every values, kept in @cases { (old @cases).has(values) or kept == record }
  claim every values, kept in @contradictions {
    (old @contradictions).has(values) or kept == record
  }

  if record.outcome != @expression.root.evaluate(record.values) {
    if not @contradictions.has(record.values) { @contradictions[record.values] = record }
    return :contradiction
  }

  if @cases.has(record.values) { return :known_case }
  @cases[record.values] = record
  :new_case
}

spec fn Evidence.cites(self, source: Source) -> Bool {
  any record: Record { @holds(record) and record.source == source }
}

// Whether this is `before`, less any record that came from `source`.
pub spec fn Evidence.is_without(self, before: Evidence, source: Source) -> Bool {
  @expression == before.expression
    and (before.cites(source) or identical(self, before))
    and every record: Record {
      @holds(record) == (before.holds(record) and record.source != source)
    }
}

// Removes the case or the contradiction that came from `source`, and says whether there was one.
pub fn Evidence.withdraw(edit self, source: Source) -> Bool {
  claim @is_without(old self, source) and result == (old self).cites(source)

  is_cited = @cases.any((_, record) => record.source == source)
    or @contradictions.any((_, record) => record.source == source)
  if not is_cited { return false }

  @cases.retain((_, record) => record.source != source)
  @contradictions.retain((_, record) => record.source != source)
  true
}

pub spec fn differ_only_in(first: [Bool], second: [Bool], input: Int) -> Bool {
  first.size == second.size
    and 0 <= input < first.size
    and every at in 0..first.size { (first[at] != second[at]) == (at == input) }
}

// Whether two records show that `input` can change the outcome by itself.
spec fn is_pair(first: Record, second: Record, input: Int) -> Bool {
  differ_only_in(first.values, second.values, input) and first.outcome != second.outcome
}

pub fn flipped(values: [Bool], input: Size) -> List<Bool> {
  require input < values.size
  claim differ_only_in(values, result, input)

  var other = copy values
  other[input] = not other[input]
  other
}

pub data Pair { earlier: Record, later: Record }

// Whether `pair` is two counted records that cover `input`.
pub spec fn Evidence.may_cite(self, pair: Pair, input: Int) -> Bool {
  is_pair(pair.earlier, pair.later, input)
    and @cases.get(pair.earlier.values) == pair.earlier
    and @cases.get(pair.later.values) == pair.later
}

pub spec fn Evidence.covers(self, input: Int) -> Bool {
  any _, first in @cases {
    any _, second in @cases { is_pair(first, second, input) }
  }
}

// Returns the pair that was completed first, so that later cases don't change what's cited.
pub fn Evidence.pair(self, input: Size) -> Pair? {
  require input < @expression.inputs.size
  claim if result is some(pair) { @may_cite(pair, input) }

  // No pair is missed.
  claim (result is not none) == @covers(input)

  for at in 0..@cases.size {
    later = @cases.value_at(at)
    partner_at = @cases.position(flipped(later.values, input)) else continue
    earlier = @cases.value_at(partner_at)
    if partner_at < at and earlier.outcome != later.outcome { return Pair { earlier, later } }
  }

  none
}

// The pair for each input, in the expression's order.
pub fn Evidence.pairs(self) -> List<Pair?> {
  List.filled_by(@expression.inputs.size, input => @pair(input))
}
