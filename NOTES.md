# Notes

## Open questions about the spec
- **Is a header that runs on from a row a second header?** That happens when the first log's last line has no ending. The row isn't of the header's width, but the values below it would count for the wrong inputs. So we refuse it if it ends with all of the headings, and a decision's or an input's has moved.
- **Has a log only grown if it was first added partway through a row?** It doesn't begin with all of that session's rows, cell for cell, but we say yes, or every old row would count for a changed expression. So if a session's last line had no ending, and a log continues it, the rows above are old, and the row that was finished since is new.
- **Is `t,a,x` a second header under `a,t,x`?** By the ticket's rule it isn't, since `t` or a blank is never a name, but the times would then count as values of `a`. So we also refuse a row in which one decision's or input's column repeats its name, while another's heading has moved to a different column.

## Rules that must always hold
1. Every covered condition cites two real records that differ in exactly that input and in outcome.
2. If two counted records make such a pair, the condition is covered, whichever sessions they came from.
3. A record that contradicts its expression is reported and never counted.
4. Changing a decision discards its evidence, and leaves the evidence for all others intact.
5. Running the cases that are suggested for a condition covers it.
6. A run that fails, is killed or overlaps another never loses or damages evidence that was saved.
7. No value counts for the wrong input because a later header reordered the columns.
8. A log that has only grown or been saved again never makes its old rows evidence for a changed expression, unless `--recount` names it.
9. Every row after the old ones is read as in any new session, and cited by its line in that file.

## Other rules
- An expression has changed if its names or its structure have, even if it means the same, as `b and a` does for `a and b`, or `a and (b and c)` for `a and b and c`. Spacing, comments, the spelling of operators and parentheses that don't change the grouping don't count.
- A session that was added before an expression changed isn't evidence for the new expression, unless `--recount` names the decision.
- A decision that's left out of the decisions file keeps its evidence.
- An input that an expression names twice is one condition.
- A contradiction doesn't spoil the records that agree with the expression. It stays in the report until the expression changes.
- `report` doesn't open the session files, so a plausible record that's edited into the evidence file counts.
- Discarded evidence doesn't come back when the expression is changed back. `--recount` rebuilds it from the session files.
- A renamed decision is a new one. The old name's evidence is kept, and `report` lists it as not in the decisions file.
- The same bytes under another name are skipped, and other bytes under the same name are a new session.
- When rows are compared, a line with only spaces or `""` is an empty line, and one with only commas is a row.
- An old row with the wrong number of cells is listed only if `--recount` names some decision.
- A row that's added for the first time counts for today's expressions, since nothing in it says which software it was recorded on.
- Each case is cited by its first record, and each condition by the first pair that was completed, so later sessions don't change a citation.
- `add` lists the lines of every record that it reads and doesn't count, and doesn't repeat them for a session that it skips. `report` lists the first record of each distinct contradiction, and its exit code depends only on coverage.
- A missing or unreadable value costs only the records that need it, and a row with the wrong number of cells costs that row. Broken quoting, a needed column that's repeated, or a new session with no decision's column refuses the whole run.
- An evidence file that's damaged, or has a counted record that contradicts its expression, is refused and never overwritten. So is one that cites a session that it doesn't list, a line before 2, or one line for two records of a decision, or that lists a case or a contradiction twice. Any other edit to a citation goes unnoticed, since loading doesn't open the session files.
- A run that would save two records of a decision for one line, as a recount may after such an edit, is refused and saves nothing.
- Each condition's suggestion is worked out by itself, so two conditions may share a case. It's one case if that's enough, and otherwise two, with the fewest changes from a counted case.
- The suggestions of `add` and `report` treat inputs as independent, even one that's another decision's outcome, so the rig may not be able to run them.
- A search for two cases gives up after a million steps, and says so. That takes an expression that repeats many inputs, and doesn't affect what's covered.
- An input that can never change the outcome is reported as such, and counts as not covered.
- A line of the decisions file, and so a comment, ends at LF, CR, CR LF or any other of Unicode's line breaks. A session's lines have to end in LF or CR LF.
- Names are case-sensitive, and have ASCII letters, digits, `_` and `.`, beginning with a letter or `_`. Operators and values may be in any case.
- A decision may use another's recorded outcome as an input, but not its own. A file with no decisions is refused, and so is an expression that's over a million bytes long or nested over about 1,000 deep.
