// Finds the counted case that's the fewest changes away from a pair.
import ./diagram { Diagram, TooComplex, batch_size, far }
import ./evidence { Evidence, Record }

// A step is about as much work as one node in a pass over a diagram, so these take some 5 seconds.
const steps_per_run = 1_000_000_000
const least_steps_per_condition = 5_000_000

// The steps that a run's searches have left between them.
pub type Budget { steps: Size }

pub fn Budget.new() -> Budget { Budget { steps: steps_per_run } }

// Lets a small search finish, even if large ones have used up the run's steps.
pub fn Budget.top_up(edit self) { @steps = max(@steps, least_steps_per_condition) }

fn Budget.spend(edit self, steps: Size) { @steps = Size.of(@steps - steps) else fail TooComplex {} }

// Of the records that are equally near, returns the earliest. None is half of a possible pair, or
// one case would have been enough, so a distance of 1 can't be beaten.
pub fn nearest_record(held: Evidence, deciding: Diagram, edit budget: Budget) -> Record? {
  require deciding.input_count == held.expression.inputs.size
  claim if succeeds { (result is none) == held.cases.is_empty() }
  claim if succeeds and result is some(record) { held.cases.get(record.values) == record }

  if held.cases.is_empty() { return none }

  // With more landmarks than this, it would be quicker to measure a case than to rule it out.
  max_landmarks = deciding.size() / (8 * (deciding.input_count + 1))
  var landmarks = List<Landmark>(), next: Size = 0, nearest: Size = 0, shortest = Int.max_value()
  while next < held.cases.size and shortest > 1 {
    invariant every each in landmarks { each.values.size == deciding.input_count }

    var batch = List<Size>()
    while next < held.cases.size and batch.size < batch_size {
      values = held.cases.key_at(next)
      may_be_nearer = landmarks.all(each => {
        budget.spend(values.size.ceil_div(16))
        each.least_distance_of(values) < shortest
      })

      if may_be_nearer { batch.push(next) }
      next += 1
    }

    budget.spend(deciding.size())
    for at, distance in deciding.distance_of_each(batch.map(case => copy held.cases.key_at(case))) {
      if distance >= far { budget.spend(deciding.size()) }
      if distance < shortest and shortest > 1 { (nearest, shortest) = (batch[at], distance) }
      if landmarks.size < max_landmarks {
        landmarks.push(Landmark { values: held.cases.key_at(batch[at]), distance })
      }
    }
  }

  held.cases.value_at(nearest)
}

// A case that has been measured. If it's far from a pair, so are the cases that are close to it.
type Landmark { values: List<Bool>, distance: Size }

fn Landmark.least_distance_of(self, values: [Bool]) -> Int {
  require values.size == @values.size

  var least: Int = @distance
  for at, value in values {
    if value != @values[at] { least -= 1 }
  }

  least
}
