# Notes

## Open questions about the spec
None.

## Rules that must always hold
1. Every covered condition cites two real records that differ in exactly that condition and in outcome.
2. If two counted records make such a pair, the condition is covered, whichever sessions they came from.
3. A record that contradicts its expression is reported and never counted.
4. Changing a decision discards its evidence, and leaves the evidence for all others intact.
5. Running the cases that are suggested for a condition covers it.
6. A run that fails, is killed or overlaps another never loses or damages evidence that was saved.
7. No value counts for the wrong input because a later header reordered the columns.
8. A log that has only grown or been saved again never makes its old rows evidence for a changed expression, unless `--recount` names it.
9. Every row after the old ones is read as in any new session, and cited by its line in that file.
10. A covered comparison cites two real records whose readings, as shown, fall on opposite sides of it, with opposite outcomes, and agree on every other condition.
11. Every suggested case is possible, and a condition is only called uncoverable if no readings could cover it.
12. Moving a limit discards that decision's evidence, and no other's.
13. A margin that's accepted never changes what's counted, covered or saved, or the exit code.
14. Set points are never rounded, however many digits they need.
15. At whatever byte an added log was cut, the rows above stay old.
16. Once a later log finishes a cut cell, no record rests on the short value, and no other record is withdrawn.

## Other rules
- An expression has changed if its names or its structure have, even if it means the same, as `b and a` does for `a and b`, or `a and (b and c)` for `a and b and c`. So has one in which a comparison's signal, operator or limit has, even if it's the same condition, as when a second `n2 <= 55` is rewritten as `not n2 > 55`. Spacing, comments, the spelling of operators and numbers, and parentheses that don't change the grouping don't count.
- A session that was added before an expression changed isn't evidence for the new expression, unless `--recount` names the decision.
- An `add` that has to wait for another goes by the decisions file as it is when its turn comes, and only then reports a mistake in it, or in a `--margin` or a name to recount.
- A decision that's left out of the decisions file keeps its evidence, but for any record that's withdrawn.
- An input that an expression names twice is one condition. So are repeated or opposite comparisons, which are named as first written.
- An expression can't use one signal both bare and compared, but two decisions may use it in different ways. A limit can't run on into a word, as in `n2 > 55and start`.
- A case is the truth of each condition, so readings on the same sides of every limit are one case.
- A comparison is printed with no spaces, and with its limit in plain shortest form. In a case, and after "but", a false one is printed as its opposite.
- A record in a pair, or among `report`'s contradictions, ends with each compared signal's reading, once, in the expression's order, as logged but without quotes or surrounding spaces.
- A compared signal is an input in every rule about columns and second headers, where a number is never a name.
- Even so, a row is a second header if a needed column holds a number that's a heading, and all of the needed headings are in the row too, as in `5,6,a,x` under `a,x,5,6`.
- A header that runs on from a whole row, and has just the same headings, is also judged as if it had a line of its own, so `0,0,0x,t,a` is refused under `a,x,t`.
- A cell that ends with a needed first heading doesn't put it in place if that heading comes further along too, as in `0,0raw_a,a,x` under `a,raw_a,x` (rule 7). Nor does it in a row of the header's width, if the whole cell is another name.
- A last row with no line ending counts as it stands, even if the rig was partway through its last cell, and is cited with the reading that the file had then, until a later log finishes that cell.
- If a session's last line had no ending, and a log continues it, even from inside a character, that log has only grown. The rows above are old, and the row that was finished since is new.
- Each earlier session that had the row cut short gets a `Withdrawn` line if it lost a record, in the sessions' order. Its recounts pass over the cell even if it lost none, and don't list it as unreadable.
- A copy of a cut log is cut too, even if it was saved with a last newline. A log that has the short row and more rows below is taken at its word, unless the cell was already known to be cut when that log was added.
- A condition is newly covered if it had no pair, or if a record of the pair that it was cited with is withdrawn, and it ends the run with a pair.
- A contradiction doesn't spoil the records that agree with the expression. It stays in the report until the expression changes, unless it's withdrawn.
- `report` doesn't open the session files, so a plausible record that's edited into the evidence file counts.
- Discarded evidence doesn't come back when the expression is changed back. `--recount` rebuilds it from the session files.
- A renamed decision is a new one. The old name's evidence is kept, and `report` lists it as not in the decisions file.
- The same bytes under another name are skipped, and other bytes under the same name are a new session.
- When rows are compared, a line with only spaces or `""` is an empty line, and one with only commas is a row.
- An old row with the wrong number of cells is listed only if `--recount` names some decision.
- A row that's added for the first time counts for today's expressions, since nothing in it says which software it was recorded on.
- Each case is cited by its first record, and each condition by the first pair that was completed, so a later session only changes a citation by withdrawing a record.
- `add` lists the lines of every record that it reads and doesn't count, and doesn't repeat them for a session that it skips. `report` lists the first record of each distinct contradiction, and its exit code depends only on coverage.
- A missing or unreadable value costs only the records that need it, and a row with the wrong number of cells costs that row. Broken quoting, a needed column that's repeated, or a new session with no decision's column refuses the whole run.
- An evidence file that's damaged, or has a counted record that contradicts its expression, is refused and never overwritten. So is one that cites a session that it doesn't list, a line before 2, or one line for two records of a decision, that lists a case or a contradiction twice, or that has a record whose readings don't give its case, or which read a cell that's listed as cut. Any other edit to a citation goes unnoticed, since loading doesn't open the session files.
- A run that would save two records of a decision for one line, as a recount may after such an edit, is refused and saves nothing.
- Each condition's suggestion is worked out by itself, so two conditions may share a case. It uses only possible cases, in which some reading of each signal makes all of its comparisons come out as printed. It's one case if that's enough, and otherwise two, with the fewest conditions changed from a counted case.
- The suggestions of `add` and `report` treat different signals as independent, even one that's another decision's outcome, and any number as a possible reading, so the rig may not be able to run them.
- A `run` line has a set point only for the condition to be covered, and only if that compares a signal with a margin. By the comparison as the line prints it, that's the limit plus the margin for `>`, `>=` and `!=`, minus it for `<` and `<=`, and the limit itself for `==`. Other decisions' limits play no part.
- A line has no set point if that would make one of its own comparisons false, as `n2=105` would in `run n2<=104 n2>95 hot=1`. A nearer one isn't offered, since it would have less margin than the tester asked for.
- `--margin` takes `SIGNAL=NUMBER` with no spaces, where the number is above 0. It's refused for a signal that's given twice, or that no decision in the decisions file compares, even if one that's kept in the evidence does.
- A search for two cases gives up after a million steps, and says so. That takes an expression that repeats many inputs or signals, or compares one signal with hundreds of limits, and doesn't affect what's covered.
- A run's searches also share a billion steps for finding the nearest counted cases, in the order that the conditions are printed. Once those are spent, a search that needs over five million gives up with the same message.
- A condition that can never change the outcome is reported as such, and counts as not covered. So does one that could, but in no pair of possible cases, which has a message of its own.
- A line of the decisions file, and so a comment, ends at LF, CR, CR LF or any other of Unicode's line breaks. A session's lines have to end in LF or CR LF.
- Names are case-sensitive, and have ASCII letters, digits, `_` and `.`, beginning with a letter or `_`. Operators and values may be in any case.
- A decision may use another's recorded outcome as an input, but not its own. A file with no decisions is refused, and so is an expression that's over a million bytes long or nested over about 1,000 deep.
