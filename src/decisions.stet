// The decisions file, which has a line `name = expression` for each decision.
import ./expression { Expression }

// Each decision's expression by its name, in the file's order.
pub type Decisions = Map<Text, Expression>

// Lines and columns are counted from 1.
pub data Mistake { line: Int, column: Int, message: Text }

// Each operator in a row takes a level of recursion, and the stack holds over four times as many as
// fit in this. test/length.sh checks that it's enough.
const max_expression_bytes = 1_000_000

// Unicode's line endings, other than LF. CR LF comes before CR, so that it counts as one.
const line_endings: List<Text> = ["\r\n", "\r", "\u{b}", "\u{c}", "\u{85}", "\u{2028}", "\u{2029}"]

// A line ends wherever an editor may show a break, or a comment could hide the next decision.
fn lines_of(text: Str) -> List<Text> {
  var plain: Text = text
  for ending in line_endings { plain = plain.replace(ending, "\n") }
  plain.lines().map(line => copy line)
}

pub fn parse(text: Str) -> Decisions {
  var decisions = Map<Text, Expression>()
  for index, whole_line in lines_of(text) {
    line = index + 1
    (content, _comment) = whole_line.cut('#')
    if content.is_blank() { continue }

    (left, some(right)) = content.cut('=')
      else fail Mistake { line, column: 1, message: "expected a name, `=` and an expression" }

    name = left.trim()
    if not expression.is_name(name) {
      fail Mistake { line, column: 1, message: "expected the name of a decision" }
    }

    if decisions.has(name) {
      fail Mistake { line, column: 1, message: "{name} is defined twice" }
    }

    if right.trim().size > max_expression_bytes {
      fail Mistake { line, column: 1, message: "the expression for {name} is too long" }
    }

    parsed = expression.parse(right) catch e {
      fail Mistake { line, column: left.size + 2 + e.offset, message: e.message }
    }

    // A session has one column of that name, which can't hold both the input and the outcome.
    if parsed.inputs.any(input => input.signal == name) {
      message = "{name} is its own input, so give its earlier value another name"
      fail Mistake { line, column: 1, message }
    }

    decisions[name] = parsed
  }

  // Nothing to cover would pass for full coverage.
  if decisions.is_empty() {
    fail Mistake { line: 1, column: 1, message: "there are no decisions" }
  }

  decisions
}
