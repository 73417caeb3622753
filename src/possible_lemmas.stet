// The lemmas about readings and possible cases.
part of possible

// Whatever the rig could log is possible.
pub proof fn logged_is_possible(inputs: [Input], record: Record) {
  require record.follows_readings(inputs)
  claim is_possible(inputs, record.values)

  prove every input in inputs {
    if input.comparison is not none { has_reading(inputs, input.signal, record.values) }
  } by {
    if record.reading(inputs, input.signal) is some(number) {
      prove Reading.exactly(number).gives(inputs, input.signal, record.values)
    }
  }
}

// Only a condition's own signal can keep it from being flipped.
pub proof fn flip_is_possible(inputs: [Input], before: [Bool], after: [Bool], at: Size) {
  require at < inputs.size, is_possible(inputs, before), differ_only_in(before, after, at)
  claim is_possible(inputs, after) == has_reading(inputs, inputs[at].signal, after)

  if every input in inputs {
    input.signal != inputs[at].signal or input.comparison is none
  } {
    prove Reading.lowest.gives(inputs, inputs[at].signal, after)
  }
}

// The reading itself if it's at `limit`, and otherwise one that's just above that.
spec fn Reading.lowered_to(self, limit: Number) -> Reading {
  if @side_of(limit) is :at { :exactly(limit) } else { :just_above(limit) }
}

proof fn lowering_keeps_sides(reading: Reading, floor: Number, limit: Number) {
  require reading.side_of(floor) is not :below
  claim reading.lowered_to(floor).side_of(limit)
    == if side_of(limit, floor) is :above { Side.below } else { reading.side_of(limit) }

  numbers_are_ordered(floor, limit, floor)
  numbers_are_ordered(limit, floor, limit)
  if reading is :exactly(number) | :just_above(number) {
    numbers_are_ordered(number, floor, number)
    numbers_are_ordered(number, limit, floor)
  }
}
