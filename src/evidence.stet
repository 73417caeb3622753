// What has been recorded for one expression, and the pairs of records that cover its conditions.
import ./expression { Expression, meaning }

// Where a record came from. Sessions are numbered from 1, in the order that they were added.
pub data Source { session: Size, line: Size }

// `values` has one value for each of the expression's inputs.
pub data Record { values: List<Bool>, outcome: Bool, source: Source }

// Both maps hold the first record that had each combination of values.
pub type Evidence {
  pub readonly expression: Expression,
  pub readonly cases: Map<List<Bool>, Record> = Map(),
  pub readonly contradictions: Map<List<Bool>, Record> = Map(),
}
  // A record that contradicts its expression is never counted.
  claim every values, record in @cases {
    record.values == values
      and values.size == @expression.inputs.size
      and record.outcome == meaning(@expression.root, values)
  }

pub fn Evidence.new(take expression: Expression) -> Evidence { Evidence { expression } }

pub type Verdict = new_case | known_case | contradiction

pub fn Evidence.add(edit self, record: Record) -> Verdict {
  require record.values.size == @expression.inputs.size
  claim (result is :contradiction) == (record.outcome != meaning(@expression.root, record.values))
  claim if result is :contradiction {
    @contradictions.has(record.values) and identical(@cases, old @cases)
  } else {
    @cases.has(record.values) and identical(@contradictions, old @contradictions)
  }

  // No case is lost or altered, and none is made up.
  claim every values, kept in old @cases { @cases.get(values) == kept }
  claim every values, kept in @cases { (old @cases).has(values) or kept == record }
  claim @expression == old @expression

  if record.outcome != @expression.root.evaluate(record.values) {
    if not @contradictions.has(record.values) { @contradictions[record.values] = record }
    return :contradiction
  }

  if @cases.has(record.values) { return :known_case }
  @cases[record.values] = record
  :new_case
}

pub spec fn differ_only_in(first: [Bool], second: [Bool], input: Int) -> Bool {
  first.size == second.size
    and 0 <= input < first.size
    and every at in 0..first.size { (first[at] != second[at]) == (at == input) }
}

// Whether two records show that `input` can change the outcome by itself.
spec fn is_pair(first: Record, second: Record, input: Int) -> Bool {
  differ_only_in(first.values, second.values, input) and first.outcome != second.outcome
}

pub fn flipped(values: [Bool], input: Size) -> List<Bool> {
  require input < values.size
  claim differ_only_in(values, result, input)

  var other = copy values
  other[input] = not other[input]
  other
}

pub data Pair { earlier: Record, later: Record }

// Returns the pair that was completed first, so that later cases don't change what's cited.
pub fn Evidence.pair(self, input: Size) -> Pair? {
  require input < @expression.inputs.size
  claim if result is some(pair) {
    is_pair(pair.earlier, pair.later, input)
      and @cases.get(pair.earlier.values) == pair.earlier
      and @cases.get(pair.later.values) == pair.later
  }

  // No pair is missed.
  claim if result is none {
    every _, first in @cases {
      every _, second in @cases { not is_pair(first, second, input) }
    }
  }

  for at in 0..@cases.size {
    later = @cases.value_at(at)
    partner_at = @cases.position(flipped(later.values, input)) else continue
    earlier = @cases.value_at(partner_at)
    if partner_at < at and earlier.outcome != later.outcome { return Pair { earlier, later } }
  }

  none
}

// The pair for each input, in the expression's order.
pub fn Evidence.pairs(self) -> List<Pair?> {
  List.filled_by(@expression.inputs.size, input => @pair(input))
}
