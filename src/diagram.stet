// The values at which one input decides an outcome, as a binary decision diagram. Trying each
// combination would take too long for a decision with dozens of inputs.
import ./expression { Expression, Operator, Term, meaning }

// A node is known by its position, and comes after its children. It tests a later input than they
// do, which makes a chain such as `a and b and c` one step for each input.
type Node { input: Int, if_false: Size, if_true: Size }

const no = 0
const yes = 1

const leaves: List<Node> = [
  Node { input: -1, if_false: no, if_true: no },
  Node { input: -1, if_false: yes, if_true: yes },
]

fn leaf(value: Bool) -> Size {
  if value { yes } else { no }
}

// Whether `node` could come at position `at`.
spec fn Node.fits(self, nodes: [Node], at: Int, input_count: Int) -> Bool {
  0 <= @input < input_count
    and @if_false < at <= nodes.size
    and @if_true < at
    and nodes[@if_false].input < @input
    and nodes[@if_true].input < @input
}

// A node's children differ, so there's a path to `yes` from every node but `no`.
spec fn is_well_formed(nodes: [Node], input_count: Int) -> Bool {
  nodes.size > yes
    and nodes[no].input == -1
    and nodes[yes].input == -1
    and every at in 2..nodes.size {
      nodes[at].fits(nodes, at, input_count) and nodes[at].if_false != nodes[at].if_true
    }
}

// Whether `values` lead from node `at` to `yes`.
spec fn accepts(nodes: [Node], at: Size, values: [Bool]) -> Bool {
  decreases at

  if at <= yes { return at == yes }
  node = nodes.get(at) else return false
  child = if values.get(node.input) == true { node.if_true } else { node.if_false }
  child < at and accepts(nodes, child, values)
}

proof fn later_nodes_change_nothing(nodes: [Node], more: [Node], at: Size, values: [Bool]) {
  about nodes.is_prefix_of(more), accepts(more, at, values)
  claim if nodes.is_prefix_of(more) and at < nodes.size {
    accepts(more, at, values) == accepts(nodes, at, values)
  }
}

// Whether node `made` is `left` and `right` joined by `operator`.
spec fn combines(nodes: [Node], made: Size, operator: Operator, left: Size, right: Size) -> Bool {
  made < nodes.size
    and left < nodes.size
    and right < nodes.size
    and nodes[made].input <= max(nodes[left].input, nodes[right].input)
    and every values: List<Bool> {
      accepts(nodes, made, values)
        == operator.apply(accepts(nodes, left, values), accepts(nodes, right, values))
    }
}

// Some expressions that repeat many inputs have diagrams too large for any machine.
pub data TooComplex {}

pub const default_max_steps = 1_000_000

type Builder {
  input_count: Size,
  max_steps: Size,
  nodes: List<Node> = leaves,
  positions: Map<Node, Size> = Map(),
  combined: Map<(Operator, Size, Size), Size> = Map(),
}
  claim is_well_formed(@nodes, @input_count)
  claim every node, at in @positions { at > yes and @nodes.get(at) == node }
  claim every key, made in @combined { combines(@nodes, made, key.0, key.1, key.2) }
  claim every method {
    (old @nodes).is_prefix_of(@nodes) and @input_count == old @input_count
  }

fn Builder.node(edit self, node: Node) -> Size {
  proved require node.fits(@nodes, @nodes.size, @input_count)
  claim result < @nodes.size and @nodes[result].input <= node.input
  claim every values: List<Bool> {
    child = if values.get(node.input) == true { node.if_true } else { node.if_false }
    accepts(@nodes, result, values) == accepts(@nodes, child, values)
  }

  if node.if_false == node.if_true { return node.if_false }
  @positions.get_or_insert_by(node, () => {
    @nodes.push(node)
    @nodes.size - 1
  })
}

// The child that node `at` leads to when `input` has `value`, or itself if it doesn't test that.
fn Builder.branch(self, at: Size, input: Int, value: Bool) -> Size {
  node = @nodes[at]
  if node.input != input { at } else if value { node.if_true } else { node.if_false }
}

fn Builder.combine(edit self, operator: Operator, left: Size, right: Size) -> Size {
  proved require left < @nodes.size and right < @nodes.size
  claim if succeeds { combines(@nodes, result, operator, left, right) }

  // Every operator is symmetric, so only `right` has to be tested for being a leaf.
  if left < right { return @combine(operator, right, left) }
  if left <= yes { return leaf(operator.apply(left == yes, right == yes)) }
  if right <= yes {
    (if_false, if_true) = (operator.apply(false, right == yes), operator.apply(true, right == yes))
    if if_false == if_true { return leaf(if_true) }
    if if_true { return left }
  }

  if @combined.get((operator, left, right)) is some(known) { return known }
  if @combined.size >= @max_steps { fail TooComplex {} }

  input = max(@nodes[left].input, @nodes[right].input)
  if_false = @combine(operator, @branch(left, input, false), @branch(right, input, false))
  if_true = @combine(operator, @branch(left, input, true), @branch(right, input, true))
  made = @node(Node { input, if_false, if_true })
  @combined[(operator, left, right)] = made
  made
}

// The diagram of `term` when the input `fixed` has `value`.
fn Builder.build(edit self, term: Term, fixed: Size, value: Bool) -> Size {
  proved require term.is_within(@input_count)
  claim if succeeds {
    result < @nodes.size and every values: List<Bool> {
      if fixed < values.size {
        accepts(@nodes, result, values) == meaning(term, values.with_item_at(fixed, value))
      }
    }
  }

  match term {
    :input(input) if input == fixed => leaf(value)
    :input(input) => @node(Node { input, if_false: no, if_true: yes })
    :opposite(input) if input == fixed => leaf(not value)
    :opposite(input) => @node(Node { input, if_false: yes, if_true: no })
    :negated(inner) => @combine(:exactly_one, @build(inner, fixed, value), yes)
    :joined(operator, left, right) => {
      @combine(operator, @build(left, fixed, value), @build(right, fixed, value))
    }
  }
}

spec fn is_copy(nodes: [Node], made: Size, other: [Node], at: Size) -> Bool {
  made < nodes.size
    and at < other.size
    and nodes[made].input <= other[at].input
    and every values: List<Bool> { accepts(nodes, made, values) == accepts(other, at, values) }
}

// Copies node `at` of another diagram, and all below it. `copies` has those that are done.
fn Builder.copy_from(edit self, other: [Node], at: Size, edit copies: Map<Size, Size>) -> Size {
  proved require is_well_formed(other, @input_count) and at < other.size
  proved require every from, made in copies { is_copy(@nodes, made, other, from) }
  claim is_copy(@nodes, result, other, at)
  claim every from, made in copies { is_copy(@nodes, made, other, from) }

  if at <= yes { return at }
  if copies.get(at) is some(known) { return known }
  if_false = @copy_from(other, other[at].if_false, edit copies)
  if_true = @copy_from(other, other[at].if_true, edit copies)
  made = @node(Node { input: other[at].input, if_false, if_true })
  copies[at] = made
  made
}

// A set of combinations of values, which is never empty.
pub type Diagram { pub readonly input_count: Size, nodes: List<Node>, root: Size }
  claim is_well_formed(@nodes, @input_count) and no < @root < @nodes.size

pub spec fn Diagram.has(self, values: [Bool]) -> Bool { accepts(@nodes, @root, values) }

// Whether flipping `input` changes the outcome, when the other inputs have these values.
pub spec fn decides(term: Term, input: Size, values: [Bool]) -> Bool {
  input < values.size
    and meaning(term, values.with_item_at(input, false))
      != meaning(term, values.with_item_at(input, true))
}

// Whether each rule holds for these values, whichever value `input` has.
pub spec fn obeys(rules: [Term], input: Size, values: [Bool]) -> Bool {
  input < values.size and every rule in rules {
    meaning(rule, values.with_item_at(input, false))
      and meaning(rule, values.with_item_at(input, true))
  }
}

// The values at which flipping `input` changes the outcome and breaks no rule, if there are any.
pub fn where_input_decides(
  expression: Expression,
  input: Size,
  rules: [Term] = [],
  max_steps: Size = default_max_steps,
) -> Diagram? {
  proved require every rule in rules { rule.is_within(expression.inputs.size) }
  claim if succeeds and result is some(found) { found.input_count == expression.inputs.size }
  claim every values: List<Bool> {
    if succeeds and input < values.size {
      (decides(expression.root, input, values) and obeys(rules, input, values))
        == (result is some(found) and found.has(values))
    }
  }

  term = expression.root
  input_count = expression.inputs.size
  var builder = Builder { input_count, max_steps }
  (when_false, when_true) = (builder.build(term, input, false), builder.build(term, input, true))
  var deciding = builder.combine(:exactly_one, when_false, when_true)
  for done, rule in rules {
    invariant builder.input_count == input_count and deciding < builder.nodes.size
    invariant every values: List<Bool> {
      if input < values.size {
        accepts(builder.nodes, deciding, values)
          == (decides(term, input, values) and obeys(rules[..done], input, values))
      }
    }

    obeying =
      builder.combine(:both, builder.build(rule, input, false), builder.build(rule, input, true))
    deciding = builder.combine(:both, deciding, obeying)
  }

  // A search visits every node, so the ones that were only needed along the way are left behind.
  var compact = Builder { input_count, max_steps }, copies = Map<Size, Size>()
  root = compact.copy_from(builder.nodes, deciding, edit copies)
  if root == no { return none }
  Diagram { input_count, nodes: compact.nodes, root }
}

// The child that agrees with `values`, and then the other.
fn Node.children(self, values: [Bool]) -> (Size, Size) {
  if values[@input] { (@if_true, @if_false) } else { (@if_false, @if_true) }
}

// Whether node `at` has the distance that its children give it, which is that of a real path.
spec fn is_measured(nodes: [Node], at: Size, values: [Bool], distances: [Int]) -> Bool {
  node = nodes.get(at) else return false
  (kept, flipped) = if values.get(node.input) == true {
    (node.if_true, node.if_false)
  } else {
    (node.if_false, node.if_true)
  }

  max(kept, flipped) < at < distances.size
    and distances[at] == min(distances[kept], distances[flipped] + 1)
    and 0 <= distances[at] <= node.input + 1
}

// For each node, the fewest of `values` that have to be flipped to get from there to `yes`.
fn Diagram.distances(self, values: [Bool]) -> List<Int> {
  require values.size == @input_count
  claim never panics
  claim result.size == @nodes.size and result[no] == values.size + 1 and result[yes] == 0
  claim every at in 2..@nodes.size { is_measured(@nodes, at, values, result) }

  var distances = List.filled(@nodes.size, 0)
  distances[no] = values.size + 1  // Further than any real path.
  for at in leaves.size..@nodes.size {
    (kept, flipped) = @nodes[at].children(values)
    distances[at] = min(distances[kept], distances[flipped] + 1)
  }

  distances
}

// The fewest of `values` that have to be flipped to get into the set.
fn Diagram.distance(self, values: [Bool]) -> Size { @distances(values)[@root] }

// One pass over the nodes measures this many cases, with a byte of a vector for each.
pub const batch_size = 32
pub const far: u8 = 255

// The distance of each of `batch`, or `far` if it's at least that.
simd fn Diagram.short_distances(self, batch: [List<Bool>]) -> [u8; batch_size] {
  require batch.size <= batch_size
  proved require every values in batch { values.size == @input_count }

  var is_true = List.filled(@input_count, [u8(0); batch_size])
  for lane, values in batch {
    for input, value in values {
      is_true[input][lane] = if value { 1 } else { 0 }
    }
  }

  var distances: List<[u8; batch_size]> = [[far; batch_size], [0; batch_size]]
  distances.reserve(@nodes.size)
  for at in leaves.size..@nodes.size {
    node = @nodes[at]
    (if_false, if_true, value) =
      (distances[node.if_false], distances[node.if_true], is_true[node.input])
    var shorter = [u8(0); batch_size]
    for lane in 0..batch_size {
      shorter[lane] = min(
        if_false[lane].saturating_add(value[lane]),
        if_true[lane].saturating_add(value[lane] ^ 1),
      )
    }

    distances.push(shorter)
  }

  distances[@root]
}

// This takes one pass over the nodes, and another for each case that's `far` or further.
pub fn Diagram.distance_of_each(self, batch: [List<Bool>]) -> List<Size> {
  require batch.size <= batch_size
  proved require every values in batch { values.size == @input_count }

  short = @short_distances(batch)
  List.filled_by(batch.size, at => if short[at] < far {
    Size(short[at])
  } else {
    @distance(batch[at])
  })
}

pub fn Diagram.size(self) -> Size { @nodes.size }

// A member of the set that differs from `values` in the fewest places.
pub fn Diagram.nearest(self, values: [Bool]) -> List<Bool> {
  require values.size == @input_count
  claim never panics
  claim terminates
  claim result.size == values.size and @has(result)

  distances = @distances(values)
  var nearest = copy values, at = @root
  while at != yes {
    decreases at

    // The inputs that come after this node's are settled, and lead here from the root.
    spec settled = @nodes[at].input + 1

    invariant every input in 0..settled { nearest[input] == values[input] }
    invariant every other: List<Bool> {
      if other.size == nearest.size
          and every input in settled..other.size { other[input] == nearest[input] } {
        accepts(@nodes, @root, other) == accepts(@nodes, at, other)
      }
    }

    node = @nodes[at]
    (kept, flipped) = node.children(values)
    if distances[kept] == distances[at] {
      at = kept
    } else {
      nearest[node.input] = not values[node.input]
      at = flipped
    }
  }

  nearest
}
