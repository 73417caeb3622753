# Notes

## Open questions about the spec
None.

## Rules that must always hold
1. Every covered condition cites two real records that differ in exactly that condition and in outcome. For a comparison, their readings, as shown, fall on opposite sides of it.
2. If two counted records make such a pair, the condition is covered, whichever sessions they came from.
3. A record that contradicts its expression is reported and never counted.
4. Changing a decision, even by moving a limit, discards its evidence, and leaves the evidence for all others intact.
5. The cases that are suggested for a condition are possible, and running them covers it. A condition is only called uncoverable if no readings could cover it.
6. A run that fails, is killed or overlaps another never loses or damages evidence that was saved.
7. No value counts for the wrong input because a later header reordered the columns.
8. A log that has only grown or been saved again never makes its old rows evidence for a changed expression, unless `--recount` names it. At whatever byte an added log was cut, the rows above stay old.
9. Every row after the old ones is read as in any new session, and cited by its line in that file.
10. Once a later log finishes a cut cell, no record rests on the short value, and no other record is withdrawn.
11. A margin that's accepted never changes what's counted, covered or saved, or the exit code.
12. Set points are never rounded, however many digits they need.

## Other rules
These are the ones that neither SPEC.md nor README.md gives.

### Decisions
- Names are case-sensitive, and have ASCII letters, digits, `_` and `.`, beginning with a letter or `_`. Operators and values may be in any case.
- A line of the decisions file, and so a comment, ends at LF, CR, CR LF or any other of Unicode's line breaks.
- A decision may use another's recorded outcome as an input, but not its own. A file with no decisions is refused, and so is an expression that's over a million bytes long or nested over about 1,000 deep.
- A comparison binds tighter than `not`, and its limit can't run on into a word, as in `n2 > 55and start`. Other forms, such as `55 < n2` or `n1 > n2`, are refused. An expression can't use one signal both bare and compared, but two decisions may use it in different ways.
- An input that an expression names twice is one condition. So are repeated or opposite comparisons, such as `n2 > 55` and `n2 <= 55.0`, which are named as first written.
- An expression has changed if its names or its structure have, even if it means the same, as `b and a` does for `a and b`, or `a and (b and c)` for `a and b and c`. So has one in which a comparison's signal, operator or limit has, even if it's the same condition, as when a second `n2 <= 55` is rewritten as `not n2 > 55`. Spacing, comments, the spelling of operators, and parentheses that don't change the grouping don't count.
- Discarded evidence doesn't come back when the expression is changed back, unless it's recounted.
- A decision that's left out of the decisions file gains no evidence, and keeps all that isn't withdrawn. `report` lists it as not in the file. A renamed decision is a new one, and the old name counts as left out.

### Sessions
- A session's lines have to end in LF or CR LF. A row with the wrong number of cells costs that row. Broken quoting, a needed column that's repeated, or a new session with no decision's column refuses the whole run.
- A compared signal is an input in every rule about columns and second headers.
- The same bytes under another name are skipped, and other bytes under the same name are a new session. One that an earlier version added has no `fingerprint` in the evidence file, and is known by its bytes alone.
- A row that's added for the first time counts for today's expressions, since nothing in it says which software it was recorded on.
- When rows are compared, a line with only spaces or `""` is an empty line, and one with only commas is a row. If a log begins with several sessions, its old rows are those of the one with the most rows, and then the earliest.
- If a session's last line had no ending, and a log continues it, even from inside a character, that log has only grown. The row that was finished since is new.
- A copy of a cut log is cut too, even if it was saved with a last newline. A log that has the short row and more rows below is taken at its word, unless the cell was already known to be cut when that log was added.

### Exceptions to the rule for joined logs
- A cell that ends with a needed first heading doesn't put it in place if that heading comes further along too, as in `0,0raw_a,a,x` under `a,raw_a,x` (rule 7). Nor does it in a row of the header's width, if the whole cell is another name.
- A row of the header's width is refused if a needed column holds a number that's a heading, and all of the needed headings are in the row too, as in `5,6,a,x` under `a,x,5,6`.
- A header that runs on from a whole row, and has just the same headings, is also judged as if it had a line of its own, so `0,0,0x,t,a` is refused under `a,x,t`.

### What's printed
- A comparison is printed with no spaces, and with its limit in plain shortest form.
- A record in a pair, or among `report`'s contradictions, ends with each compared signal's reading, once, in the expression's order, as logged but without quotes or surrounding spaces.
- Each case is cited by its first record, and each condition by the first pair that was completed, so a later session only changes a citation by withdrawing a record. A condition is newly covered if it ends the run with a pair, and either had none or had a record of its cited pair withdrawn.
- `add` lists the lines of every record that it reads and doesn't count, and doesn't repeat them for a session that it skips. An old row with the wrong number of cells is listed only if `--recount` names some decision.
- `report` lists the first record of each distinct contradiction, until it's withdrawn or the expression changes. A contradiction doesn't spoil the records that agree with the expression, or change `report`'s exit code.
- Each earlier session that had a row cut short gets a `Withdrawn` line if it lost a record, in the sessions' order, with the row's line in the new file. Its recounts pass over the cell even if it lost none. Neither `Withdrawn` nor `Not read` changes the exit code.

### Suggestions
- Each condition's suggestion is worked out by itself, so two conditions may share a case. If it takes two cases, they have the fewest conditions changed from a counted case.
- Other decisions play no part in a suggestion. An input that's another's outcome counts as independent, and another's limits don't affect a set point.
- A condition that can never change the outcome has one message. One that could, but in no pair of possible cases, has another.
- A search for two cases gives up if building its diagram takes over a million steps, which doesn't affect what's covered.
- A run's searches also share a billion visits to their diagrams' nodes, for finding the nearest counted cases, in the order that the conditions are printed. Once those are spent, a search that needs over five million gives up with the same message.
- `--margin` takes no spaces. It's refused for a signal that's given twice, or that no decision in the decisions file compares, even if one that's kept in the evidence does.

### The evidence file
- An `add` that has to wait for another only reports a mistake in the decisions file, a `--margin` or a name to recount when its turn comes.
- An evidence file that's damaged, or has a counted record that contradicts its expression, is refused and never overwritten. So is one that cites a session that it doesn't list, a line before 2, or one line for two records of a decision, that lists a case or a contradiction twice, or that has a record whose readings don't give its case, or which read a cell that's listed as cut.
- A run that would save two records of a decision for one line, as a recount may after the file was edited, is refused and saves nothing.
