import ./expression
import ./helpers { Formula, all_values, bits, changes, names_in, tangled_sensors }

fn diagram_of(text: Str, input: Size) -> Diagram {
  where_input_decides(expression.parse(text), input) else panic("the input never decides")
}

test "only what masks the input is changed" {
  expect diagram_of("a and (b or c) and not d", 1).nearest(bits("0111")) == bits("1100")
  expect diagram_of("a xor b", 0).nearest(bits("10")) == bits("10")
  expect diagram_of("a", 0).distance(bits("0")) == 0
}

test "an input that never decides has no diagram" {
  expect where_input_decides(expression.parse("a or (a and b)"), 1) is none
  expect where_input_decides(expression.parse("a or not a"), 0) is none
}

test "the nearest values match a search of every combination" (formula: Formula) {
  parsed = expression.parse(formula.written())
  for input in 0..parsed.inputs.size {
    deciding = formula.deciding_values(names_in(parsed), input)
    found = where_input_decides(parsed, input)
    expect (found is none) == deciding.is_empty()
    diagram = found else continue
    starts = all_values(parsed.inputs.size)
    distances = diagram.distance_of_each(starts)
    for at, start in starts {
      nearest = diagram.nearest(start)
      expect deciding.has(nearest)
      expect changes(start, nearest) == diagram.distance(start)
      expect distances[at] == diagram.distance(start)
      expect deciding.all(other => changes(start, other) >= diagram.distance(start))
    }
  }
}

test "a decision with 200 inputs is searched" {
  text = List.filled_by(100, n => "(a{n} or b{n})").join(" and ")
  expect diagram_of(text, 100).distance(List.filled(200, false)) == 99
}

test "a distance that doesn't fit in a byte is exact" {
  diagram = diagram_of(List.filled_by(301, n => "a{n}").join(" and "), 300)
  counts: List<Size> = [0, 254, 255, 256, 300]
  batch = counts.map(count => List.filled_by(301, at => at >= count))
  expect diagram.distance_of_each(batch) == counts
}

test "a search that would be too large says so" {
  parsed = expression.parse(tangled_sensors(12))
  expect where_input_decides(parsed, 0, max_steps: 1000) fails TooComplex {}
  expect where_input_decides(parsed, 0) is not none
}
