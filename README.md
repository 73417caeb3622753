# condcov

Engine control testers have to show that every condition of a yes-or-no decision can change the outcome by itself (unique-cause MC/DC). condcov collects that evidence from a test rig's logs, over many sessions, and suggests what to run next.

## A first run
The *decisions file* gives each decision's name and expression. Each input, or comparison with a limit, is a *condition*. This is example/decisions.txt:

    # One decision to a line.
    fuel_cut = overspeed or fire
    relight  = flameout and (windmilling or starter) and not fuel_cut

A *session* is one comma-separated log. It has a column for each input, and one named after each decision, for the outcome that the controller gave. This is example/monday.csv:

    time,overspeed,fire,flameout,windmilling,starter,fuel_cut,relight
    0.0,0,0,0,1,0,0,0
    0.5,0,0,1,1,0,0,1
    1.0,1,0,1,1,0,1,0

Build the program, which writes tmp/main, and add that session:

    stet build
    tmp/main add example/decisions.txt example/monday.csv --evidence tmp/evidence.json

That prints:

    Session 1, example/monday.csv: 6 records counted, 5 new cases.

    Newly covered:
      fuel_cut: overspeed
        overspeed=0 fire=0 -> 0  (session 1, example/monday.csv:2)
        overspeed=1 fire=0 -> 1  (session 1, example/monday.csv:4)
      relight: flameout
        flameout=0 windmilling=1 starter=0 fuel_cut=0 -> 0  (session 1, example/monday.csv:2)
        flameout=1 windmilling=1 starter=0 fuel_cut=0 -> 1  (session 1, example/monday.csv:3)
      relight: fuel_cut
        flameout=1 windmilling=1 starter=0 fuel_cut=0 -> 1  (session 1, example/monday.csv:3)
        flameout=1 windmilling=1 starter=0 fuel_cut=1 -> 0  (session 1, example/monday.csv:4)

    Not covered:
      fuel_cut: fire
        run overspeed=0 fire=1 -> 1  (as session 1, example/monday.csv:2, but fire=1)
      relight: windmilling
        run flameout=1 windmilling=0 starter=0 fuel_cut=0 -> 0  (as session 1, example/monday.csv:3, but windmilling=0)
      relight: starter
        run flameout=1 windmilling=0 starter=0 fuel_cut=0 -> 0  (as session 1, example/monday.csv:3, but windmilling=0)
        run flameout=1 windmilling=0 starter=1 fuel_cut=0 -> 1  (as session 1, example/monday.csv:3, but windmilling=0 starter=1)

    Covered 3 of 6 conditions.

A *record* is one decision's inputs and outcome in one row, and records whose conditions have the same values are one *case*. A condition is *covered* by two records that differ in only that condition, and in outcome. Each `run` line suggests a missing case.

Add the next day's log, and then print all of the evidence:

    tmp/main add example/decisions.txt example/tuesday.csv --evidence tmp/evidence.json
    tmp/main report example/decisions.txt --evidence tmp/evidence.json

Five of the six conditions are now covered. One of Tuesday's records is a *contradiction*: its outcome disagrees with the expression, so it's reported and never counted.

## Commands
- `add DECISIONS SESSION...` discards the evidence of each decision whose expression has changed, and adds the sessions. It skips a session that it has seen before. To count that one for a new or corrected decision, name its file and give `--recount NAME`.
- `report DECISIONS` prints each session's SHA-256, every cited pair, the contradictions and the suggestions. It changes nothing.

The evidence is kept in evidence.json, or in the file that `--evidence` names. Keep the logs too, since the citations point into them. Runs that share an evidence file take turns, and each goes by the decisions file as it is when its turn comes.

| Exit code | Meaning |
|-|-|
| 0 | `add` counted every record that it read, or `report` found every condition covered. |
| 1 | `add` left out some records and saved the rest, or `report` found a condition that isn't covered. |
| 2 | The command line or a file couldn't be used. `add` saves all of its sessions or none. |
| 3, or 141 for a closed pipe | The output couldn't be written, but what `add` took in was saved. `report` shows the contradictions, and `--recount` lists every record that wasn't counted. |

## Writing the files
In the decisions file, `#` starts a comment. The operators, from the tightest, are `not` or `!`, `and` or `&&`, `xor`, and `or` or `||`, and parentheses group them.

In a log, a yes-or-no value is true, false, t, f, or any number that equals 1 or 0. A blank outcome means that the decision wasn't evaluated in that row. Any other missing or unreadable value costs only the records that need it. A log needn't have every decision, and other columns are ignored. In case a heading is misspelled, `add` prints `Not read` for a decision that lacks only its outcome's column.

## Comparisons and set points
A comparison is a signal, one of `<`, `<=`, `>`, `>=`, `==` and `!=`, and a number, in that order. A number has an optional sign, digits with an optional point (`5.`, `.5`), and an optional exponent of up to three digits (`1.2E+003`). Numbers are compared exactly, however many digits they have. This is example/limits.txt:

    # The igniters fire while the engine is cranked through the starting range.
    ignite = n2 >= 12 and n2 < 55 and start

Its log, example/rig.csv, has readings of `n2`:

    time,n2,start,ignite
    0.0,8.50,1,0
    0.5,12,1,1
    1.0,54.99,1,1
    1.5,NaN,1,1

A rig drifts, so a signal has to be set a little clear of its limit. For that *set point*, give `add` or `report` a `--margin SIGNAL=NUMBER`, which has to be above 0 and lasts for that run:

    tmp/main add example/limits.txt example/rig.csv --evidence tmp/limits.json --margin n2=0.5

That prints:

    Session 1, example/rig.csv: 3 records counted, 2 new cases.
      Not counted, line 5: ignite needs a number in the column n2

    Newly covered:
      ignite: n2>=12
        n2<12 n2<55 start=1 -> 0  (session 1, example/rig.csv:2, n2=8.50)
        n2>=12 n2<55 start=1 -> 1  (session 1, example/rig.csv:3, n2=12)

    Not covered:
      ignite: n2<55
        run n2>=12 n2>=55 start=1 -> 0  (as session 1, example/rig.csv:3, but n2>=55)  set n2=55.5
      ignite: start
        run n2>=12 n2<55 start=0 -> 0  (as session 1, example/rig.csv:3, but start=0)

    Covered 1 of 3 conditions.

A false comparison is printed as its opposite. Moving a limit discards that decision's evidence, but respelling it, as `55` to `5.5e1`, doesn't.

A `run` line has a set point only for the condition to be covered. Going by the comparison as that line prints it, this is the limit plus the margin for `>`, `>=` and `!=`, the limit minus it for `<` and `<=`, and the limit itself for `==`. It's never rounded, and may be near or on another limit. **It's left out if it would make another of the line's comparisons false,** as `n2=105` would in `run n2<=104 n2>95`. A smaller margin may then help.

Only *possible* cases are suggested, which are those that some readings give, so never `n2<60 n2>80`. If no pair of them shows a condition's effect, the output says so, and the condition stays uncovered. But any number counts as a reading, and different signals count as independent. So a suggestion may need a mode between 1 and 2, or a stopped fan with a core at full speed.

The search for a suggestion may give up, and then says so. That takes an expression that repeats many inputs or signals far apart, or compares one signal with hundreds of limits. With many varied cases, a smaller one can be enough.

## Grown, cut and joined logs
### Logs that have grown
A log that has grown or been saved again is a new session. But if it begins with the header and all the rows of an earlier one, those are *old rows*. They're only read for the decisions that `--recount` names, and `add` says which they are:

    Added before, lines 2-4: the rows of session 1

Rows are compared cell for cell, ignoring line endings, empty lines, quoting, surrounding spaces and a byte-order mark. If any were edited, removed or reordered, the log is wholly new, even if a spreadsheet only wrote `0.50` as `0.5`, or `°` in another encoding.

### Logs that were cut short
**Wait for the rig to finish a log before you add it,** or its last reading may be cut short, as `104` to `10`. Nothing tells that from a finished log with no last newline, so the row counts as it stands.

If a later log shows that this cell has grown, and the row has the header's width in both, it's a *cut cell*. `add` withdraws the cases and contradictions that read it, even those of decisions that aren't in the decisions file, and reads the finished row as new:

    Withdrawn, line 3: session 1 had this row cut short

From then on, a recount of the cut session, or of a copy of it, silently passes over any record that reads that cell. There are two limits:
- Only the first record of a case or a contradiction is kept. So if a session that was added in between had the same one, it takes `--recount` to bring that back.
- A session that an earlier version added has no `open_cell` in the evidence file, and is left alone.

### Logs that were joined
Logs that are joined into one file have to keep their *needed columns* in place, which are those of decisions and inputs. Each later row that's at least as wide as the header is lined up with it, both by its first cells and by its last. If either puts a name in a needed column, the row is a *second header*. A name is a heading, a decision or an input, but never a blank, a number or a value such as `t`.

The session is then refused, unless the row's last cells put each needed column's own heading in place, in which case it's just a row that isn't counted. Text may run on before the first heading, as when the first log stops partway through a row. NOTES.md has three exceptions, which refuse more. The rule misses these headers, and reads the rows below them by the first:
- It misses one that puts no name in any needed column, such as `B,A,X` under `a,b,x`. A first heading with text before it doesn't count as a name.
- It misses another signal in the first column whose name ends with the first heading, as in `fan2,trip` under `n2,trip`.
- It misses one that's narrower than the first, or has more columns at its start. Those rows aren't counted, unless one has the first header's width.

## What's proved
The proofs start from parsed expressions and CSV rows, and stop before anything is printed. They're about runs that finish. They take Stet's libraries as given, and that there's a number below every limit and between any two.

- **Citations.** The report has every condition. It's covered if and only if two of its decision's counted records differ in exactly that condition and in outcome, and it then cites two that do.
- **Real records.** Each record that's added cites a row that has its values, readings and outcome, going by the log's first header. Its readings give its comparisons their values. Every readable record is kept, unless one with the same values and outcome already is, its row is old and isn't recounted, or it reads a cut cell.
- **Contradictions.** A record is counted if and only if it agrees with today's expression, and each contradiction that's read is listed with its line.
- **Changed decisions.** A changed decision loses its evidence and is listed as discarded, a new one starts with none, and all other evidence stays as it was.
- **Recounts.** A session that was added before, or a row that's found to be old, counts only for the decisions that `--recount` names, and a recount never succeeds without reading a session file.
- **Cut cells.** No record rests on a cell that has been found to be cut, and no other record is withdrawn.
- **Saving.** Saved evidence always loads, exactly as it was. `add` keeps every session's number, and every record of an unchanged decision that didn't read a cut cell. It goes by decisions that it read in its turn, saves nothing if a margin is refused, and updates one file at most. `report` writes none.
- **Suggestions.** Every suggested case is possible, and running a condition's cases covers it, if they give the outcomes shown. If one case is enough, one is suggested. "No test can cover it" is only said if no records ever could. Working out the cases can't panic, unless it runs out of stack.

## What's checked at run time
- Each saved record is judged again as it's loaded. Loading doesn't open the logs, so it can't tell if someone has edited in a plausible record.
- A session is checked for a second header before any of its rows is counted, even in a recount.
- Each set point is checked against all of its line's comparisons of that signal.

## What's only tested
Many of these tests compare generated logs and histories with a plain model.

- **Reading the files** is only tested, and the proofs rest on it. That covers expressions, numbers and how they compare, each row's line number, and that every decision and session is read.
- **Recognizing a log** is only tested. That covers its SHA-256, its old rows, its cut cells, and which second headers are refused.
- **The output** is only tested. That covers the text, the counts, the exit codes, the rows and decisions that are listed as unreadable or not read, what's newly covered, and that the first pair is cited.
- **The search for two cases** is tested to end, to seldom give up, and to find the nearest.
- **Margins** are tested for which are refused, for the set points that they give, and for changing nothing else.
- **Failures** are simulated. A kill, a power loss, a failing disk or a second run loses no evidence.
- **Size** is tested with long logs and the longest expression allowed. A session of 200,000 rows and 200 decisions (160 MB) took about 4 seconds and 350 MB of memory. With 600 comparisons (320 MB), it took about 15 seconds.
- **Speed** is tested on one hard decision, with seventeen sensors, their validity flags and 30,000 rows. `add` and `report` each have to take under half a minute, and took about 13 seconds. That was measured for one such decision, and several take longer.

## Working on it
`stet prove --thorough` checks the proofs, and `stet test --thorough --scripts` runs the tests. Each module's tests are beside it, src/features/ has those of whole runs by subject, and test/ has scripts for the built program. Run slow/searches.sh by hand to time harder logs. NOTES.md has the rules that must always hold, and the finer ones that this page leaves out.
