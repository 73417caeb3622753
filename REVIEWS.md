# Reviews

## 2027-01-08, at fab89fb
Two bugs, each of which gives false full coverage. Run each example in an empty folder.

### Bug 1. A log that's joined on after a half-written row is read by the wrong columns
The rig stopped partway through the first log's last row, and the second log has `a` and `b` swapped.

    echo 'x = a or b' > d.txt
    printf 'a,b,x\n0,0,0\n1,0,1\n1,0' > 1.csv
    printf 'b,a,x\n0,1,1\n' > 2.csv
    cat 1.csv 2.csv > joined.csv
    condcov add d.txt joined.csv
    condcov report d.txt

**Right answer:** `add` exits with 2, saves nothing, and says that line 4 is a second header. That's rule 7, and NOTES.md says that a header which runs on from a row is refused "if the row ends with all of the headings" and an input's has moved. `b` is 0 in every row of both logs.

**What it did:** `add` listed line 4 as having the wrong number of cells, exited with 1, and saved `a=0 b=1 -> 1  (session 1, joined.csv:5)`, which nobody ran. `report` printed `Covered 2 of 2 conditions.` with no warning, and exited with 0.

In a log of four columns, this happened at every cut but those in the row's first or last cell. These two sessions also cover `b` against rule 7, though their second headers name every needed column:
- `time,a,b,x\n1,0,0,0\n2,1,0,1\n3,1,0,1Time,b,a,x\n1,0,1,1\n`, where the row is whole but an ignored heading differs.
- `a,b,x\n0,0,0\n1,0,1\nb,a,x,\n0,1,1\n`, where the second header ends with a comma.

### Bug 2. A log that was first added partway through a character has all of its old rows counted again
The log is added when the rig has written one of the two bytes of `°`, in a column that's ignored. Then the expression changes, and the log only grows.

    echo 'x = a or b' > d.txt
    printf 'a,b,x,note\n0,0,0,\n1,0,1,\n0,1,1,\n0,0,0,20\302' > rig.csv
    condcov add d.txt rig.csv
    echo 'x = a xor b' > d.txt
    printf '\260C\n' >> rig.csv
    condcov add d.txt rig.csv
    condcov report d.txt

**Right answer:** `Added before, lines 2-4: the rows of session 1` and `Covered 0 of 2 conditions.`, as it prints if the cut is one byte earlier. That's rule 8, and NOTES.md says that a log which continues a line with no ending has only grown. README.md's warning about a log that's being written is only of its last reading.

**What it did:** it counted lines 2-4 for the new expression, with no `--recount` and no warning. Both commands printed `Covered 2 of 2 conditions.` and exited with 0.

### For the owner to decide
README.md or NOTES.md allows each of these, and you've settled several already. I saw each one, and it could hurt a tester.
- **A reading that was cut short stays in a cited pair.** With `x = n2 > 95`, add `x,n2\n1,100\n0,10`, append `4\n`, and add it again. `report` exits with 0, and cites line 3 both as `n2=10` in the pair and as `n2=104` among the contradictions. Should the second `add` withdraw the first record, or warn of it?
- **Old rows still cover a changed expression, if the file doesn't begin with all of them.** After changing `a or b` to `a xor b`, I got 2 of 2 from each of: `cat` of two logs that were both added before (only the first one's rows are old), an added log less its last row, and one with `false` saved again as `FALSE`.
- **A second header in another case isn't noticed.** `B,A,X` under `a,b,x` is one row that isn't counted, and the rows below it cover the wrong input.
- **A set point can be right on another limit, or missing with no word of why.** For `n2>95` in `n2 > 104 or n2 > 95 and hot`, a margin of 9 gives `set n2=104`, where any upward drift runs another case. A margin of 10 gives none, which is NOTES.md's open question.
- **`report` exits with 0 though the controller gave both outcomes for a cited case,** as with `x = a` and the rows `0,0`, `1,1` and `1,0`. It does list the contradiction.
- **A decision is passed over in silence if an input is misspelled as well as its outcome,** as with the columns `B,Y` for `y = b`.
- **Two good logs with the same header can't be joined if each starts with a byte-order mark and a quoted heading.** The run is refused for broken quoting. They can be added separately.
- **The search gives up on twenty sensors with validity flags.** `(ok0 or … or ok19) and (ok0 and e0 > 950 or … or ok19 and e19 > 950)` got no suggestion for any of its 40 conditions, in 7 s. With seventeen it got them all, in 4 s.

### Tried, and nothing wrong found
- 6,000 runs against an independent model, with generated expressions, changes of expression, contradictions, odd spellings of numbers, and readings on and within 1e-40 of a limit. It checked citations, exit codes, nearest and possible suggestions, both "no test can cover it" messages, and 8,617 set points.
- About twenty good and bad forms of `--margin`, before and after the command.
- A log with quotes, CR LF and a cell of two lines, cut at each byte after its first row and then grown. Only bug 2's cut lost the old rows.
- 30 runs at once, half of them through a link; killed runs; an evidence file that's cut short, a dangling link, or a session by mistake; a full output device; a session from a pipe; and `report` piped into `add`.
- 200,000 distinct cases of 40 inputs (5 s). Twenty comparisons of five signals, 100 limits of one signal, and a schedule of 45 bands each took well under a second.

### What README.md calls proved
In a scratch copy, `add`'s claims were still proved after I made it drop all but the first session whenever there's a margin. So rule 13 is only tested, though the committed code keeps it. Likewise `suggest`'s claims allow giving up on every search for two cases.
