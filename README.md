# condcov

Collects test evidence across rig sessions, to show that each condition of a control decision can change its outcome by itself (unique-cause MC/DC). A condition is a yes-or-no input, or a comparison of a reading with a limit. It's covered when two records differ in only that condition, and in outcome.

Build it with `stet build`, which writes tmp/main. Then try the files in example/:

    tmp/main add example/decisions.txt example/monday.csv --evidence tmp/evidence.json
    tmp/main add example/decisions.txt example/tuesday.csv --evidence tmp/evidence.json
    tmp/main report example/decisions.txt --evidence tmp/evidence.json

The second command prints:

    Session 2, example/tuesday.csv: 3 records counted, 2 new cases.
      Not counted, line 3: relight contradicts its expression: flameout=1 windmilling=0 starter=1 fuel_cut=1 -> 1

    Newly covered:
      fuel_cut: fire
        overspeed=0 fire=0 -> 0  (session 1, example/monday.csv:2)
        overspeed=0 fire=1 -> 1  (session 2, example/tuesday.csv:3)
      relight: windmilling
        flameout=1 windmilling=1 starter=0 fuel_cut=0 -> 1  (session 1, example/monday.csv:3)
        flameout=1 windmilling=0 starter=0 fuel_cut=0 -> 0  (session 2, example/tuesday.csv:2)

    Not covered:
      relight: starter
        run flameout=1 windmilling=0 starter=1 fuel_cut=0 -> 1  (as session 2, example/tuesday.csv:2, but starter=1)

    Covered 5 of 6 conditions.

## Comparisons
example/limits.txt has the decision `ignite = n2 >= 12 and n2 < 55 and start`, and example/rig.csv logs `n2` as a number:

    tmp/main add example/limits.txt example/rig.csv --evidence tmp/limits.json

That prints:

    Session 1, example/rig.csv: 3 records counted, 2 new cases.
      Not counted, line 5: ignite needs a number in the column n2

    Newly covered:
      ignite: n2>=12
        n2<12 n2<55 start=1 -> 0  (session 1, example/rig.csv:2, n2=8.50)
        n2>=12 n2<55 start=1 -> 1  (session 1, example/rig.csv:3, n2=12)

    Not covered:
      ignite: n2<55
        run n2>=12 n2>=55 start=1 -> 0  (as session 1, example/rig.csv:3, but n2>=55)
      ignite: start
        run n2>=12 n2<55 start=0 -> 0  (as session 1, example/rig.csv:3, but start=0)

    Covered 1 of 3 conditions.

A false comparison is printed as its opposite. Readings on the same sides of every limit are one case, which is cited by its first record. Moving a limit discards that decision's evidence, and respelling it, as `55` to `5.5e1`, doesn't.

Only possible cases are suggested, so never `n2<60 n2>80`. If no pair of them shows a condition's effect, as for `n2 > 104` in `n2 > 95 or n2 > 104`, it's not covered, and the output says that no readings let it change the outcome alone. What counts as possible has two limits:
- **Any number is a possible reading,** even of a mode. So a suggestion may need a mode between 1 and 2.
- **Different signals are independent.** So a suggestion may need a stopped fan and a core at full speed.

The search for two cases may give up, and then says so. That takes an expression that repeats many inputs or signals far apart, or compares one signal with hundreds of limits. With many varied cases, a smaller expression of that kind can be enough, since a run only spends some seconds on finding the nearest ones.

## Set points
A rig drifts, so a signal has to be set a little clear of its limit. Give `add` or `report` a `--margin SIGNAL=NUMBER` for each signal that you want set points for:

    tmp/main report example/limits.txt --evidence tmp/limits.json --margin n2=0.5

Where the condition to be covered compares that signal, its `run` lines then say what to set:

    Not covered:
      ignite: n2<55
        run n2>=12 n2>=55 start=1 -> 0  (as session 1, example/rig.csv:3, but n2>=55)  set n2=55.5
      ignite: start
        run n2>=12 n2<55 start=0 -> 0  (as session 1, example/rig.csv:3, but start=0)

| The condition, as the line prints it | Set point |
|-|-|
| `>`, `>=` or `!=` | the limit plus the margin |
| `<` or `<=` | the limit minus the margin |
| `==` | the limit itself |

Set points are never rounded. **A line has none if it would make another of the line's comparisons false,** as `n2=105` would in `run n2<=104 n2>95`, since that would run a different case. Try a smaller margin, unless the line allows only one reading. A set point keeps the margin from its own limit alone, so it may be near or on another.

A margin is any number above 0, and lasts for that run. Any other value or form is refused with exit code 2, and so is a signal that's given twice, or that no decision in the file compares.

## Commands
- `add DECISIONS SESSION...` discards the evidence of each decision whose expression has changed, and adds the sessions. It skips a session that it has seen before, and the old rows of a log that has grown. To count those for a new or corrected decision, add `--recount NAME`, which is refused if no session file is named. Runs that share an evidence file take turns, and each goes by the decisions file as it is when its turn comes.
- `report DECISIONS` prints each session's SHA-256, every cited pair, the contradictions and the suggestions. It changes nothing.

The evidence is kept in evidence.json, or in the file that `--evidence` names. Keep the session files too, since the citations point into them.

| Exit code | Meaning |
|-|-|
| 0 | `add` counted every record that it read, or `report` found every condition covered |
| 1 | `add` left out some records and saved the rest, or `report` found a condition that isn't covered |
| 2 | The command line or a file couldn't be used. `add` saves all of its sessions or none |
| 3 | The output couldn't be written. What `add` took in has been saved |
| 141 | The same, because a pipe was closed, as by `head` |

If the output of `add` was lost, running it again just skips its sessions. `report` shows their contradictions, and `--recount` lists every record that wasn't counted.

## Files
**The decisions file** has a line `name = expression` for each decision, and `#` starts a comment. The operators, from the tightest, are `not` or `!`, `and` or `&&`, `xor`, and `or` or `||`, with parentheses. A comparison is a signal, one of `<`, `<=`, `>`, `>=`, `==` and `!=`, and a number, and binds tighter than `not`. Repeated or opposite ones, such as `n2 > 55` and `n2 <= 55.0`, are one condition. Other forms, such as `55 < n2` or `n1 > n2`, are refused, and so is an expression that uses a signal both bare and compared.

**A number** has an optional sign, digits with an optional point (`5.`, `.5`), and an optional exponent of up to three digits (`1.2E+003`). Numbers are compared exactly, however many digits they have.

**A session** is a comma-separated file with a header. It has a column for each input, which includes each compared signal, and one named after each decision, for the outcome that the controller gave. A yes-or-no value is true, false, t, f, or any number that equals 1 or 0. A compared column holds numbers, and anything else there, such as a blank or `NaN`, costs only the records that need it. A blank outcome means that the decision wasn't evaluated in that row. A session needn't have every decision, and other columns are ignored. In case a heading is misspelled, `add` prints `Not read` for a decision that has a column for each input, but none for its outcome. That doesn't change the exit code.

**Wait for the rig to finish a log before you add it.** If it's added while the rig is writing, its last reading may be cut short, as `104` to `10`. Nothing tells that from a finished log with no last newline, so the row counts as it stands.

If a later log continues that row, which has the header's width in both, and its last cell has grown, `add` first withdraws the row's earlier records that read that cell. That means cases and contradictions, even of decisions that aren't in the decisions file. The finished row is new. If there were any such records, `add` gives the row's line in the new file, which doesn't change the exit code:

    Withdrawn, line 3: session 1 had this row cut short

From then on, a recount of the cut session, or of a copy of it, silently passes over any record that reads that cell. There are two limits:
- Only the first record of a case or a contradiction is kept. So if a session that was added in between had the same one, it takes `--recount` to bring that back.
- A session that an earlier version added has no `open_cell` in the evidence file, and is left alone.

**Joined logs** have to keep their columns in place. Each later row that's at least as wide as the header is lined up with it, both by its first cells and by its last. If either puts a name in a decision's or an input's column, it's a second header. A name is a heading, a decision or an input, but never a blank, a number or a value such as `t`. The session is then refused, unless the row's last cells put each such column's own heading in place, in which case it's just a row that isn't counted. Text may run on before the first heading, as when the first log stops partway through a row. NOTES.md has a few more headers that are refused. The rule misses these, and reads the rows below them by the first header:
- A header that puts no name in any of those columns, as one of wholly unknown names does, or `B,A,X` under `a,b,x`. A first heading with text before it doesn't count as a name.
- Another signal in the first column whose name ends with the first heading, as in `fan2,trip` under `n2,trip`.
- A header that's narrower than the first, or has more columns at its start. Its rows aren't counted, unless one has the first header's width.

**A log that has grown or been saved again** is a new session, but if it begins with the header and all the rows of an earlier one, those rows are old. They're only read for the decisions that `--recount` names, and `add` says which they are:

    Added before, lines 2-4: the rows of session 1

Rows are compared cell for cell, ignoring line endings, empty lines, quoting, surrounding spaces and a byte-order mark. If several sessions match, it's the one with the most rows, and then the earliest. A log whose old rows were edited, cut or reordered is wholly new, even if a spreadsheet only wrote `0.50` as `0.5`, or `°` in another encoding. A session that an earlier version added has no `fingerprint` in the evidence file, and is known by its bytes alone.

## What's proved
The proofs start from the parsed expressions, and from the rows and line numbers that the CSV library gives. They stop before anything is turned into printed text. They're about runs that finish, and take Stet's libraries as given. They also take as given that there's a number below every limit, and one between any two. Reading a number, and whether it meets a comparison, are only tested, and every rule about readings rests on those.

- **Citations.** The report has every condition. A covered one has two of its decision's counted records, which differ in exactly that condition and in outcome. If the counted records have such a pair, one is found.
- **Real records.** Each record that a session adds cites that session, and a row that has its values, readings and outcome. Every readable record is kept, unless one with the same values and outcome already is, its row is old and isn't recounted, or it reads a cut cell. The proof goes by the log's first header, so it doesn't show that a joined log's values count for the right inputs.
- **Readings.** Every record that's kept has a reading for each compared signal, which gives each comparison the value that the record has. So a comparison's pair has readings on opposite sides of it.
- **Contradictions.** A record is counted if and only if it agrees with today's expression, and it's a new case if and only if no counted record has its values. Each contradiction that's read is listed with its line. Adding a record never loses, alters or invents a case or a contradiction.
- **Changed decisions.** A decision whose expression has changed loses its evidence, a new one starts with none, and all other evidence stays exactly as it was. Just the changed ones are listed as discarded, each with the number of cases that it lost.
- **Old sessions and rows.** A session that was added before, or a row that's found to be old, counts only for the decisions that `--recount` names. Every row after the old ones is read for all of the decisions. Working out a session's SHA-256, and finding which rows are old, are only tested.
- **Cut cells.** Once a cell is found to have been cut short, no case or contradiction of any decision rests on it, whether after a recount or after loading. No other record is withdrawn. Finding which cells were cut is only tested.
- **Recounts.** `add --recount` never succeeds without having read a session file.
- **Saving.** Evidence that's saved and loaded is exactly as it was, and in the same order. Loading never refuses it.
- **A whole `add`.** The file that it saves still has every earlier session under the same number, and every record of each decision that didn't change, unless it read a cut cell. A decision that's left out of the decisions file gains no record, and is exactly as it was if it had none to withdraw.
- **Taking turns.** `add` goes by decisions that it read after its turn came.
- **Suggestions.** Every suggested case is possible, and running a condition's suggested cases covers it, if they give the outcomes shown. If one possible case is enough, one is suggested. Where it takes two, that the search finds them is only tested. "No test can cover it" is only said if no records could ever cover it, and "it never changes the expression's outcome" only if that's so even of impossible cases. Working out a suggestion's cases can't panic, unless it runs out of stack.
- **Margins.** `add` saves nothing unless its margins were accepted. That a margin never changes what's counted, covered or saved, or the exit code, is only tested.
- `add` updates one file at most, and `report` writes none.

## What's checked at run time
Each record in the evidence file is judged again as it's loaded, against its expression, its own readings and its session's cut cells, and has to cite a listed session and a line of its own, from 2 on. Loading doesn't open the session files, so it can't tell if someone has edited in a record, a reading or a line that's merely plausible. That no two records of a decision cite the same line is checked before every save too.

A session is checked for a second header before any of its rows is counted, even in a recount. It's proved that the check is made, but what it refuses is only tested.

Each set point is checked against all of its line's comparisons of that signal, and left out if it fails one. It's proved that none gets past that check.

## What's only tested
- That every decision in the file is read, that an expression is parsed as it's written, that a row's line is the one that an editor shows, and that no two rows have the same line.
- Which words are numbers, that they're compared exactly, and that a moved limit is a change to the expression while a respelled one isn't.
- That a well-formed session is accepted, and that each one on the command line is read.
- That joined logs are refused if a needed column has moved or been replaced, with both logs' columns in generated orders, and the first one cut at each byte of a row.
- That a log's old rows are found after it has grown or been saved again. Generated logs are first added cut at each of their bytes, even inside a character such as `°`.
- Which cells were cut short, and the `Withdrawn` lines. Generated logs are added as they grow by a few bytes at a time, and are recounted and saved again.
- Which decisions are listed as not read.
- The printed text, the exit codes, what's called newly covered, and that the pair which is cited is the first. Generated histories of sessions, grown logs, edits, moved limits and recounts are compared with a search of every row.
- The numbers of records and of new cases, the rows that are listed as unreadable, and that no good row is listed. These are compared with a plain model.
- That a suggestion of two cases is as near as can be. It's compared with a search of every combination and reading, for up to five conditions, and so is the choice between the two reasons why no test can cover one. That the search ends and seldom gives up is only tested too, on twenty comparisons of five signals among others.
- Which margins are refused, that a set point is exactly the margin from its limit and on the right side, and that every line that should have one does. Generated decisions and margins are compared with a plain model, and sums with those of integers.
- That a whole run with a margin has the same exit code, evidence file and output as one without, apart from the set points.
- That a kill, a power loss, a failing disk or a second run at the same time loses no evidence.
- That the longest expression that's allowed fits on the stack.
- That `add` and `report` each take under half a minute on seventeen sensors with validity flags and 30,000 rows. They took about 13 seconds. slow/searches.sh, which is run by hand, does the same for harder logs.
- Size. A session of 200,000 rows and 200 decisions (160 MB) took about 4 seconds and 350 MB of memory. With 600 comparisons in place of the yes-or-no inputs (320 MB), it took about 15 seconds.
