// A signal's reading against a limit, as in `n2 >= 12`.
import ./number { Number, plain_text }

// Where a reading lies in relation to a limit.
pub type Side = below | at | above

pub fn side_of(reading: Number, limit: Number) -> Side {
  order = reading.compare(limit)
  if order < 0 { :below } else if order == 0 { :at } else { :above }
}

pub proof fn numbers_are_ordered(first: Number, second: Number, third: Number) {
  claim (side_of(first, second) is :at) == (first == second)
  claim (side_of(first, second) is :below) == (side_of(second, first) is :above)
  claim if side_of(first, second) is :below and side_of(second, third) is :below {
    side_of(first, third) is :below
  }

  prove (first.compare(second) < 0) == (second.compare(first) > 0)
  prove if first.compare(second) < 0 and second.compare(third) < 0 { first.compare(third) < 0 }
}

// The parser tries these in order, so `<=` has to come before `<`.
pub table Relation | symbol: Str | opposite: Relation {
  at_most          | "<="        | :greater
  at_least         | ">="        | :less
  less             | "<"         | :at_least
  greater          | ">"         | :at_most
  equal            | "=="        | :unequal
  unequal          | "!="        | :equal
}

pub table Relation.holds_on(self, side: Side) -> Bool {
  :at_most  | :below or :at    => true
  :at_least | :at or :above    => true
  :less     | :below           => true
  :greater  | :above           => true
  :equal    | :at              => true
  :unequal  | :below or :above => true
  _         | _                => false
}

// A false comparison is printed as its opposite, so that has to be true of just the other readings.
claim every relation: Relation {
  every side: Side { relation.opposite.holds_on(side) != relation.holds_on(side) }
}

pub data Comparison { relation: Relation, limit: Number }

pub fn Comparison.holds_for(self, reading: Number) -> Bool {
  @relation.holds_on(side_of(reading, @limit))
}

pub fn Comparison.opposite(self) -> Comparison {
  Comparison { relation: @relation.opposite, limit: @limit }
}

pub fn Comparison.text(self) -> Text { @relation.symbol + plain_text(@limit) }
