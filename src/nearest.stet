// Finds the counted case that's the fewest changes away from a pair.
import ./budget { Budget }
import ./diagram { Diagram, batch_size, far }
import ./evidence { Evidence, Record }

// Of the records that are equally near, returns the earliest. None is half of a possible pair, or
// one case would have been enough, so a distance of 1 can't be beaten.
pub fn nearest_record(held: Evidence, deciding: Diagram, edit budget: Budget) -> Record? {
  require deciding.input_count == held.expression.inputs.size
  claim if succeeds { (result is none) == held.cases.is_empty() }
  claim if succeeds and result is some(record) { held.cases.get(record.values) == record }

  if held.cases.is_empty() { return none }

  var landmarks = List<Landmark>(), next: Size = 0, nearest: Size = 0, shortest = Int.max_value()
  while next < held.cases.size and shortest > 1 {
    invariant every each in landmarks { each.values.size == deciding.input_count }

    var batch = List<Size>()
    while next < held.cases.size and batch.size < batch_size {
      if may_beat(shortest, held.cases.key_at(next), landmarks, edit budget) { batch.push(next) }
      next += 1
    }

    cases = batch.map(case => copy held.cases.key_at(case))
    for at, distance in measure(cases, deciding, edit budget) {
      if distance < shortest and shortest > 1 { (nearest, shortest) = (batch[at], distance) }
      if landmarks.size < max_landmarks(deciding) {
        landmarks.push(Landmark { values: cases[at], distance })
      }
    }
  }

  held.cases.value_at(nearest)
}

// Each case's distance from a pair.
fn measure(cases: [List<Bool>], deciding: Diagram, edit budget: Budget) -> List<Size> {
  require cases.size <= batch_size
  proved require every values in cases { values.size == deciding.input_count }

  budget.charge_for_pass(deciding)
  distances = deciding.distance_of_each(cases)

  // The shared pass only counts up to `far`, so a case that's so far away took a pass of its own.
  for distance in distances {
    if distance >= far { budget.charge_for_pass(deciding) }
  }

  distances
}

// A case that has been measured. If it's far from a pair, so are the cases that are close to it.
type Landmark { values: List<Bool>, distance: Size }

// Ruling a case out has to be quicker than measuring it. The landmarks hold one value for this many
// nodes, so at budget.stet's rates, trying them all costs about a quarter of a case's share of a
// pass.
const nodes_per_landmark_value = 8

fn max_landmarks(deciding: Diagram) -> Size {
  deciding.size() / (nodes_per_landmark_value * (deciding.input_count + 1))
}

// Whether no landmark shows a case to be at least `shortest` away from a pair.
fn may_beat(shortest: Int, values: [Bool], landmarks: [Landmark], edit budget: Budget) -> Bool {
  proved require every each in landmarks { each.values.size == values.size }

  landmarks.all(each => {
    budget.charge_for_comparing(values)
    each.least_distance_of(values) < shortest
  })
}

fn Landmark.least_distance_of(self, values: [Bool]) -> Int {
  require values.size == @values.size

  var least: Int = @distance
  for at, value in values {
    if value != @values[at] { least -= 1 }
  }

  least
}
