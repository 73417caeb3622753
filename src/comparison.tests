import ./helpers { number_of }

test "each comparison holds on its own sides of the limit, and its opposite on the others" {
  (symbol, opposite, truths) = each(
    ("<", ">=", [true, false, false]),
    ("<=", ">", [true, true, false]),
    (">", "<=", [false, false, true]),
    (">=", "<", [false, true, true]),
    ("==", "!=", [false, true, false]),
    ("!=", "==", [true, false, true]),
  )
  relation = Relation.all.first_where(each => each.symbol == symbol) else panic("no such symbol")
  comparison = Comparison { relation, limit: number_of("-4e1") }
  expect comparison.text() == "{symbol}-40" and comparison.opposite().text() == "{opposite}-40"
  for at, reading in ["-40.000000000000000001", "-40.0", "-39.999999999999999999"] {
    expect comparison.holds_for(number_of(reading)) == truths[at]
    expect comparison.opposite().holds_for(number_of(reading)) != truths[at]
  }
}
