# Notes

## Open questions about the spec
- **Is a session that was added before an expression changed evidence for the new expression?** We say no, since it was recorded on the old logic. The tester can overrule that for one decision, as after mending a typo.
- **Does a decision that's left out of the decisions file lose its evidence?** We say no, since a wrong file or a line that's commented out would then destroy months of rig time.
- **Is an input that an expression names twice one condition or two?** We say one, since the spec asks for two tests that "differ only in that input".
- **Does a contradiction spoil other records with the same inputs?** We say no. A record that agrees with the expression still counts, and the contradiction stays in the report until the expression changes.

## Rules that must always hold
1. Every covered condition cites two real records that differ in exactly that input and in outcome.
2. If two counted records make such a pair, the condition is covered, whichever sessions they came from.
3. A record that contradicts its expression is reported and never counted.
4. Changing a decision discards its evidence, and leaves the evidence for all others intact.
5. Running the cases that are suggested for a condition covers it.
6. A run that fails, is killed or overlaps another never loses or damages evidence that was saved.
