// Limits the work that a run spends on finding the nearest cases. Work is counted in visits, each
// of which takes about as long as one node does in a pass over a diagram. Changing a charge changes
// which searches give up. Building a diagram has its own limit, in diagram.stet.
import ./diagram { Diagram, TooComplex }

const visits_per_run = 1_000_000_000  // some 5 seconds
const least_visits_per_condition = 5_000_000

// A visit works on whole vectors, while a case's value is one byte. So comparing this many values
// is taken to cost as much as a visit.
const values_per_visit = 16

// The visits that a run's searches have left between them.
pub type Budget { visits: Size }

pub fn Budget.new(visits: Size = visits_per_run) -> Budget { Budget { visits } }

// Lets a small search finish, even if large ones have used up the run's visits.
pub fn Budget.top_up(edit self) { @visits = max(@visits, least_visits_per_condition) }

pub fn Budget.charge_for_pass(edit self, over: Diagram) { @spend(over.size()) }

pub fn Budget.charge_for_comparing(edit self, values: [Bool]) {
  @spend(values.size.ceil_div(values_per_visit))
}

fn Budget.spend(edit self, visits: Size) {
  @visits = Size.of(@visits - visits) else fail TooComplex {}
}
