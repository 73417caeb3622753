# Reviews

Bugs 1 to 5 have since been fixed, and a reading that was cut short is now withdrawn.

## 2027-01-08, at fab89fb
Two bugs, each of which gives false full coverage. Run each example in an empty folder.

### Bug 1. A log that's joined on after a half-written row is read by the wrong columns
The rig stopped partway through the first log's last row, and the second log has `a` and `b` swapped.

    echo 'x = a or b' > d.txt
    printf 'a,b,x\n0,0,0\n1,0,1\n1,0' > 1.csv
    printf 'b,a,x\n0,1,1\n' > 2.csv
    cat 1.csv 2.csv > joined.csv
    condcov add d.txt joined.csv
    condcov report d.txt

**Right answer:** `add` exits with 2, saves nothing, and says that line 4 is a second header. That's rule 7, and NOTES.md says that a header which runs on from a row is refused "if the row ends with all of the headings" and an input's has moved. `b` is 0 in every row of both logs.

**What it did:** `add` listed line 4 as having the wrong number of cells, exited with 1, and saved `a=0 b=1 -> 1  (session 1, joined.csv:5)`, which nobody ran. `report` printed `Covered 2 of 2 conditions.` with no warning, and exited with 0.

In a log of four columns, this happened at every cut but those in the row's first or last cell. These two sessions also cover `b` against rule 7, though their second headers name every needed column:
- `time,a,b,x\n1,0,0,0\n2,1,0,1\n3,1,0,1Time,b,a,x\n1,0,1,1\n`, where the row is whole but an ignored heading differs.
- `a,b,x\n0,0,0\n1,0,1\nb,a,x,\n0,1,1\n`, where the second header ends with a comma.

### Bug 2. A log that was first added partway through a character has all of its old rows counted again
The log is added when the rig has written one of the two bytes of `°`, in a column that's ignored. Then the expression changes, and the log only grows.

    echo 'x = a or b' > d.txt
    printf 'a,b,x,note\n0,0,0,\n1,0,1,\n0,1,1,\n0,0,0,20\302' > rig.csv
    condcov add d.txt rig.csv
    echo 'x = a xor b' > d.txt
    printf '\260C\n' >> rig.csv
    condcov add d.txt rig.csv
    condcov report d.txt

**Right answer:** `Added before, lines 2-4: the rows of session 1` and `Covered 0 of 2 conditions.`, as it prints if the cut is one byte earlier. That's rule 8, and NOTES.md says that a log which continues a line with no ending has only grown. README.md's warning about a log that's being written is only of its last reading.

**What it did:** it counted lines 2-4 for the new expression, with no `--recount` and no warning. Both commands printed `Covered 2 of 2 conditions.` and exited with 0.

### For the owner to decide
README.md or NOTES.md allows each of these, and you've settled several already. I saw each one, and it could hurt a tester.
- **A reading that was cut short stays in a cited pair.** With `x = n2 > 95`, add `x,n2\n1,100\n0,10`, append `4\n`, and add it again. `report` exits with 0, and cites line 3 both as `n2=10` in the pair and as `n2=104` among the contradictions. Should the second `add` withdraw the first record, or warn of it?
- **Old rows still cover a changed expression, if the file doesn't begin with all of them.** After changing `a or b` to `a xor b`, I got 2 of 2 from each of: `cat` of two logs that were both added before (only the first one's rows are old), an added log less its last row, and one with `false` saved again as `FALSE`.
- **A second header in another case isn't noticed.** `B,A,X` under `a,b,x` is one row that isn't counted, and the rows below it cover the wrong input.
- **A set point can be right on another limit, or missing with no word of why.** For `n2>95` in `n2 > 104 or n2 > 95 and hot`, a margin of 9 gives `set n2=104`, where any upward drift runs another case. A margin of 10 gives none, which is NOTES.md's open question.
- **`report` exits with 0 though the controller gave both outcomes for a cited case,** as with `x = a` and the rows `0,0`, `1,1` and `1,0`. It does list the contradiction.
- **A decision is passed over in silence if an input is misspelled as well as its outcome,** as with the columns `B,Y` for `y = b`.
- **Two good logs with the same header can't be joined if each starts with a byte-order mark and a quoted heading.** The run is refused for broken quoting. They can be added separately.
- **The search gives up on twenty sensors with validity flags.** `(ok0 or … or ok19) and (ok0 and e0 > 950 or … or ok19 and e19 > 950)` got no suggestion for any of its 40 conditions, in 7 s. With seventeen it got them all, in 4 s.

### Tried, and nothing wrong found
- 6,000 runs against an independent model, with generated expressions, changes of expression, contradictions, odd spellings of numbers, and readings on and within 1e-40 of a limit. It checked citations, exit codes, nearest and possible suggestions, both "no test can cover it" messages, and 8,617 set points.
- About twenty good and bad forms of `--margin`, before and after the command.
- A log with quotes, CR LF and a cell of two lines, cut at each byte after its first row and then grown. Only bug 2's cut lost the old rows.
- 30 runs at once, half of them through a link; killed runs; an evidence file that's cut short, a dangling link, or a session by mistake; a full output device; a session from a pipe; and `report` piped into `add`.
- 200,000 distinct cases of 40 inputs (5 s). Twenty comparisons of five signals, 100 limits of one signal, and a schedule of 45 bands each took well under a second.

### What README.md calls proved
In a scratch copy, `add`'s claims were still proved after I made it drop all but the first session whenever there's a margin. So rule 13 is only tested, though the committed code keeps it. Likewise `suggest`'s claims allow giving up on every search for two cases.

## 2027-01-08, second review, at 2fd363f
Three more bugs: false coverage, lost evidence, and a run that takes minutes. The code hasn't changed since the review above, so its two are still open, and the numbers go on from there. Run each example in an empty folder.

### Bug 3. A joined log with another signal in an input's column has that signal cited as the input
The second log recorded `n1` where the first has `n2`.

    echo 'trip = n2 > 95' > d.txt
    printf 'time,n2,trip\n1,80,0\n' > 1.csv
    printf 'time,n1,trip\n1,99,1\n' > 2.csv
    cat 1.csv 2.csv > joined.csv
    condcov add d.txt joined.csv
    condcov report d.txt

**Right answer:** `n2>95` isn't covered, as when the two logs are added separately. `n2` was logged once, at 80, and SPEC.md asks for two real records that differ in that input (rules 1 and 10). README.md's exceptions are a header of wholly unknown names, and one with no name in any needed column. This one has `time` and `trip`.

**What it did:** it cited `n2>95 -> 1  (session 1, joined.csv:4, n2=99)`, a reading that `n2` never had. `add` exited with 1 and listed line 3, just as it does for a harmless repeat of the header. `report` printed `Covered 1 of 1 condition.` with no warning, and exited with 0.

The ticket on joined logs only asks to refuse a known name in an input's column, and a test in src/second_header.tests expects a header like this to pass. So the owner's rule has the gap too.

### Bug 4. An `add` that waited its turn discards the evidence for today's expression
One `add` is waiting behind a long one. Meanwhile, the tester corrects an expression and adds a log for it.

    echo 'x = a or b' > d.txt
    (echo a,b,x; yes 0,0,0 | head -n 20000000) > long.csv
    printf 'a,b,x\n1,0,1\n' > old.csv
    printf 'a,b,x\n1,1,0\n1,0,1\n0,1,1\n0,0,1\n' > new.csv
    condcov add d.txt long.csv & sleep 0.3
    condcov add d.txt old.csv & sleep 0.3
    echo 'x = a xor b' > d.txt
    condcov add d.txt new.csv
    wait
    condcov report d.txt

**Right answer:** `Covered 2 of 2 conditions.`, with new.csv's line 5 among the contradictions. That was saved for `a xor b`, and d.txt hasn't changed since. Rule 6 says that a run which overlaps another never loses evidence that was saved.

**What it did:** in 10 of 20 tries, the run for old.csv got its turn last. It printed `x has changed, which discards its 3 cases.`, put `a or b` back in the evidence file, and exited with 0. `report` then gave `Covered 0 of 2 conditions.` and no contradiction, though the run for new.csv had printed 2 of 2. Adding new.csv again skips it, but `--recount x` does bring its records back.

### Bug 5. Suggestions for a 3 MB log take over four minutes, on every run
Seventeen thermocouples with validity flags hover at their limit for 30,000 rows, while the trip is disarmed.

    python3 - <<'E'
    import random; random.seed(1); N = range(17)
    ok, hot = ' or '.join(f'ok{i}' for i in N), ' or '.join(f'ok{i} and e{i} > 950' for i in N)
    open('d.txt', 'w').write(f'x = armed and ({ok}) and ({hot})\n')
    open('swapped.txt', 'w').write(f'x = armed and ({hot}) and ({ok})\n')
    rows = ['x,armed' + ''.join(f',ok{i},e{i}' for i in N)]
    rows += ['0,0' + ''.join(f',1,{random.randint(941, 960)}' for i in N) for _ in range(30000)]
    open('rig.csv', 'w').write('\n'.join(rows) + '\n')
    E
    condcov add swapped.txt rig.csv -e swapped.json
    condcov add d.txt rig.csv
    condcov report d.txt

**Right answer:** suggestions in seconds, or a search that gives up after its million steps, as NOTES.md says. swapped.txt is the same decision with its two brackets swapped, and got as many suggestions from that log in 0.8 s. d.txt with no evidence takes 8 s.

**What it did:** `add` took 268 s and `report` 290 s, and neither gave up on a condition. Sixteen sensors and 20,000 rows took 59 s, and twelve took under a second.

### For the owner to decide
README.md or NOTES.md allows each of these. I saw each one, and it could hurt a tester.
- **A second decisions file never reads a log that the first one added.** With one evidence file, `add fuel.txt rig.csv` and then `add ignition.txt rig.csv` skips the log and exits with 0, though every row contradicts ignition.txt. It doesn't say that `--recount` is needed.
- **A real rerun can have a contradiction passed over as an old row,** if the logs have no time column. Add the one row `1,1,1` for `x = a or b`, change that to `a xor b`, and add a new run of `1,1,1`, `0,0,0`, `1,0,1` and `0,1,1` from the controller, which is still wrong. Line 2 is called added before, and both commands give 2 of 2 and exit with 0.
- **Contradictions are discarded without being mentioned.** Add the row `1,1,0` for `x = a or b`, and rewrite that as `b or a`. `add` says that it "discards its 0 cases", and the contradiction, which still holds, is gone from `report`.
- **Padding a short row makes a whole log new.** If a last line `END` is saved again as `END,,,`, as a spreadsheet would write it, every old row covers a changed expression.
- **An inch mark in an ignored column refuses the whole run,** as with the unquoted note `3" pipe`. The tester has to edit the log that will be cited.

### Tried, and nothing wrong found
- A log that was added 13 times, during and after a writer that flushed in blocks. The counts came to exactly its 400,000 rows.
- A 4.4 GB log, and then that log grown by a row (16 s and 10 s). 10,000 sessions in one command (4 s). 2,000 inputs (2 s), 600 fault codes of one signal (0.2 s), a two-of-24 vote with 100,000 cases (5 s), and 200 bands of one signal (24 s).
- 22 odd expressions, such as other languages' comments and operators, `1,000` and `1 < n < 5`; a decisions file with a byte-order mark; and 19 odd cells, such as 2^64 + 1, `1_0` and `0x1`.
- Cited lines after empty lines and cells of several lines; a second header after NULs, Ctrl-Z or `#`; UTF-16; and a session whose name isn't UTF-8.
- `--evidence` as a device, a folder, an empty file or the decisions file; a save that fails at a limit on file size; the evidence file's permissions; and the three kinds of file given in each other's places.

As the issue asked, I didn't check what README.md calls proved.
