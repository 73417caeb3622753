# condcov

Collects test evidence across rig sessions, to show that each input of a control decision can change its outcome by itself (unique-cause MC/DC). An input is covered when two records differ in only that input, and in outcome.

Build it with `stet build`, which writes tmp/main. Then try the files in example/:

    tmp/main add example/decisions.txt example/monday.csv --evidence tmp/evidence.json
    tmp/main add example/decisions.txt example/tuesday.csv --evidence tmp/evidence.json
    tmp/main report example/decisions.txt --evidence tmp/evidence.json

The second command prints:

    Session 2, example/tuesday.csv: 3 records counted, 2 new cases.
      Not counted, line 3: relight contradicts its expression: flameout=1 windmilling=0 starter=1 fuel_cut=1 -> 1

    Newly covered:
      fuel_cut: fire
        overspeed=0 fire=0 -> 0  (session 1, example/monday.csv:2)
        overspeed=0 fire=1 -> 1  (session 2, example/tuesday.csv:3)
      relight: windmilling
        flameout=1 windmilling=1 starter=0 fuel_cut=0 -> 1  (session 1, example/monday.csv:3)
        flameout=1 windmilling=0 starter=0 fuel_cut=0 -> 0  (session 2, example/tuesday.csv:2)

    Not covered:
      relight: starter
        run flameout=1 windmilling=0 starter=1 fuel_cut=0 -> 1  (as session 2, example/tuesday.csv:2, but starter=1)

    Covered 5 of 6 conditions.

## Commands
- `add DECISIONS SESSION...` discards the evidence of each decision whose expression has changed, and adds the sessions. It skips a session that it has seen before. To count such a session for a new or corrected decision, add `--recount NAME`.
- `report DECISIONS` prints each session's SHA-256, every cited pair, the contradictions and the suggestions. It changes nothing.

The evidence is kept in evidence.json, or in the file that `--evidence` names. Keep the session files too, since the citations point into them.

| Exit code | Meaning |
|-|-|
| 0 | `add` counted every record that it read, or `report` found every condition covered |
| 1 | `add` left out some records and saved the rest, or `report` found a condition that isn't covered |
| 2 | The command line or a file couldn't be used. `add` saves all of its sessions or none |
| 3 | The output couldn't be written. What `add` took in has been saved |

## Files
**The decisions file** has a line `name = expression` for each decision, and `#` starts a comment. The operators, from the tightest, are `not` or `!`, `and` or `&&`, `xor`, and `or` or `||`, with parentheses. Inputs are yes-or-no signals, so record a comparison such as N2 > 55 as a signal of its own.

**A session** is a comma-separated file with a header. It has a column for each input, and one named after each decision, for the outcome that the controller gave. A value is 1, 0, true, false, t or f. A blank outcome means that the decision wasn't evaluated in that row. A session needn't have every decision, and other columns are ignored.

## What's proved
- A pair that covers a condition is two counted records that differ in exactly that input and in outcome. If the counted records have such a pair, one is found.
- A record is counted if and only if it agrees with its parsed expression. Otherwise its values are noted as a contradiction. Adding a record never loses, alters or invents a case, and doesn't touch another decision's evidence.
- Taking in new decisions empties the evidence of those that changed, and leaves all other evidence exactly as it was.
- A suggestion of one case makes a covering pair with a counted record.
- `report` writes no file.

That a suggestion of two cases makes a covering pair is checked on every call.

## What's only tested
- Parsing expressions and sessions, handing each record to its decision, saving and loading the evidence, and the printed text, including each citation's session and line. Generated histories of sessions and edits are compared with a search of every row.
- That suggestions are as few and as near as can be, and that "no test can cover it" is right. Both are compared with a search of every combination, for up to five inputs.
- That a kill, a power loss, a failing disk or a second run at the same time loses no evidence.
- Size. A session of 200,000 rows and 200 decisions (160 MB) took 5 seconds and 350 MB of memory.
