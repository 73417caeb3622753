import random
import ./evidence { Source }
import ./expression
import ./helpers { changes, tangled_sensors }
import ./suggestions { suggest }

// Its diagram is large enough for landmarks.
fn after_running(rows: [List<Bool>]) -> (Evidence, Diagram) {
  var held = Evidence.new(expression.parse("a and b and c and {tangled_sensors(10)}"))
  for at, values in rows {
    outcome = held.expression.root.evaluate(values)
    _ = held.add(Record { values, outcome, source: Source { session: 1, line: at + 2 } })
  }

  deciding = diagram.where_input_decides(held.expression, 3) else panic("v0 can decide")
  (held, deciding)
}

// Each input is false one time in `odds`.
fn random_rows(seed: u64, odds: Int) -> List<List<Bool>> {
  var rng = random.new(seed)
  List.filled_by(3 * batch_size + 1, _ => List.filled_by(23, _ => rng.below(odds) > 0))
}

test "the record is the first of the nearest, as if each were measured by itself" (
  seed: u64,
  odds: u8,
) {
  (held, deciding) = after_running(random_rows(seed, 2 + Int(odds) % 8))
  var budget = Budget.new()
  expect nearest_record(held, deciding, edit budget) == held.cases.values().min_by(record => {
    max(changes(record.values, deciding.nearest(record.values)), 1)
  })
}

test "searches share a budget, and give up when it runs out, unless they're small" {
  (held, deciding) = after_running([List.filled(23, false)])
  var budget = Budget.new(visits: deciding.size())
  expect nearest_record(held, deciding, edit budget) == held.cases.value_at(0)
  expect nearest_record(held, deciding, edit budget) fails diagram.TooComplex {}
  expect suggest(held, 3, edit budget) is :two_cases(_, _, _)
}
