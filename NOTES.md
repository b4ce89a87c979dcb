# Notes

## Open questions
- **Which G-code do the shop's mills speak?** The spec only says "a small subset". This takes the
  common Fanuc-style codes, and refuses a program with any other, since it couldn't restore them.
- **How high is "raised"?** That depends on the part and its clamps, so the operator gives a
  clearance height with each program.
- **When does a line stop taking up buffer space?** Here, only once it's confirmed as executed.

## Rules that must always hold
1. A restart never skips a line that the mill didn't confirm as executed.
2. An interrupted job doesn't move again until an operator has approved that restart.
3. The preamble restores exactly the settings that were in force at the restart line.
4. A job only restarts where the tool is raised, and the preamble never drags it through the part.
5. A mill is never sent more than its buffer holds.
6. A mill gets its program's lines in order, with none lost or repeated within a run.
7. A program, a job or an approval that was answered with OK survives a crash or a power cut.
