// Finds the counted case that's the fewest changes away from a pair.
import ./diagram { Diagram, batch_size }
import ./evidence { Evidence, Record }

// Of the records that are equally near, returns the earliest. None is half of a possible pair, or
// one case would have been enough, so a distance of 1 can't be beaten.
pub fn nearest_record(held: Evidence, deciding: Diagram) -> Record? {
  require deciding.input_count == held.expression.inputs.size
  claim (result is none) == held.cases.is_empty()
  claim if result is some(record) { held.cases.get(record.values) == record }

  if held.cases.is_empty() { return none }

  // With more landmarks than this, it would be quicker to measure a case than to rule it out.
  max_landmarks = deciding.size() / (8 * (deciding.input_count + 1))
  var landmarks = List<Landmark>(), next: Size = 0, nearest: Size = 0, shortest = Int.max_value()
  while next < held.cases.size and shortest > 1 {
    var batch = List<Size>()
    while next < held.cases.size and batch.size < batch_size {
      values = held.cases.key_at(next)
      if landmarks.all(each => each.least_distance_of(values) < shortest) { batch.push(next) }
      next += 1
    }

    for at, distance in deciding.distance_of_each(batch.map(case => copy held.cases.key_at(case))) {
      if distance < shortest and shortest > 1 { (nearest, shortest) = (batch[at], distance) }
      if landmarks.size < max_landmarks {
        landmarks.push(Landmark { values: held.cases.key_at(batch[at]), distance })
      }
    }
  }

  held.cases.value_at(nearest)
}

// A case that has been measured. If it's far from a pair, so are the cases that are close to it.
type Landmark { values: List<Bool>, distance: Size }

fn Landmark.least_distance_of(self, values: [Bool]) -> Int {
  require values.size == @values.size

  var least: Int = @distance
  for at, value in values {
    if value != @values[at] { least -= 1 }
  }

  least
}
