# Notes

## Open questions
- Can each mill let its last reports leave before it hangs up? One that closes its socket straight
  after a report, with lines unread, makes its own system throw away what it hasn't sent yet. Those
  reports never reach the spool, so it can't count them, and their lines are cut again. For now,
  README.md asks a mill to wait.

## Rules that must always hold
1. A restart never skips a line that the mill didn't confirm as executed.
2. An interrupted job doesn't move again until an operator has approved that restart.
3. The preamble restores exactly the settings that were in force at the restart line.
4. A job only restarts where the tool is raised, and the preamble never drags it through the part.
5. A mill is never sent more than its buffer holds.
6. A mill gets its program's lines in order, with none lost or repeated within a run.
7. A program, a job or an approval that was answered with OK survives a crash or a power cut.
8. No word outside parentheses is dropped from an accepted program, apart from its O number.
9. A mill is only ever fed the job that its latest READY named.
10. Once a HOLD is answered with OK, that job doesn't move until it's approved again, even after a
    crash.
11. After any restart, the mill drills exactly the holes of the lines from there on, each as the
    program has it. A preamble drills none.
12. Programs, jobs and approvals that an earlier version saved go on working, with the same restart
    lines.
13. A run has every M0 and M1 from its restart line on, each in its place. A preamble has none.
14. An offer always says when it goes back before an M0 that the mill is recorded as having reached.
15. A mill that keeps reporting is fed to the end, however slowly it reads.
16. A line that a mill confirmed isn't forgotten because the mill was slow, or hung up.

## Other rules
- Lines keep the numbers that they have in the uploaded file. They're sent in capitals, with their
  words in a fixed order and no comments. G17, G28, G40, G80, G94 or M6 is sent once if a line
  has it twice. Any other repeat is refused.
- A length is at most 9999.9999 either way, with four decimal places, and is never rounded.
- A program begins in G0, G49, G54, G80, G90 and G98, with the spindle and coolant off.
- A tool change, or a change of units or work offset, makes the position unknown. So does G28 for its
  axes, and a change of length offset for Z. The program has to give it again with an absolute G0
  before it cuts, and no restart is made until then. A change of units also clears the feed rate.
- No restart is made while G2 or G3 is in force, or while G80 would bring one back, since most mills
  refuse those without a move.
- Inside a cycle, a restart is only made where the tool is at the starting height. Once the cycle has
  ended, only the clearance counts, even if the tool is still at its R.
- A line with a cycle's code gives all of that cycle's values, even if it's already in force.
- Every line in a cycle needs a feed rate, so F0 is refused there even by itself. A preamble couldn't
  put a cycle back without one.
- A line in a cycle may repeat the units, the work offset or the length offset that's in force. G0 to
  G3 end a cycle before the rest of their line, as G80 does.
- In G91, a line with L0 takes its step once.
- A dwell has either P or X, and not both. An O number counts as another word on its line, and on a
  stop's.
- After an M1, a spindle that was turning is unknown until M3, M4, M5, M6 or M0, and coolant that was
  on is unknown until M8, M9 or M0. No restart is made while either is unknown.
- A program may cut after a stop without turning the spindle on again, as it may after M5.
- A refusal names an unknown code in capitals, with no leading zeros. That includes one with a
  fraction, such as G84.2, and a word with an unknown letter, such as A90.
- A program is refused if it turns the spindle with no S, or moves in the same line as M6. That
  includes S0 while an M1 may have left the spindle turning.
- A program can't be replaced. Delete it first, or use another name.
- An interrupted job holds up its machine's queue until it's finished or canceled.
- A mill is told WAIT once. Another READY for the job that it waits for gets no reply.
- An approval lasts until it's used or held, and can be changed until then by approving another line.
- If a HOLD and the start of a run come together, either the HOLD is refused or the mill waits.
- After a restart begins, the lines from there on have to be confirmed again.
- A crash or a replaced connection can lose the latest confirmations, so a restart may go further back
  than it had to. A full disk does the same, and doesn't stall a running job, though no run can begin
  or be marked done. A job whose connection ends meanwhile shows as running, and is held by itself
  once there's room.
- A machine's new connection replaces its old one, and interrupts its job. The old one then gets no
  lines but those that were already being written.
- A run has begun once it's being saved, a moment before its JOB line. A READY or a NEXT that crosses
  with that gets `ERR order`, and interrupts the job. No line is sent if it arrives during the save.
- A report counts as soon as it arrives, even while lines wait for the mill to read them. A STOP or a
  SPACE doesn't take back the lines that were already being written, and STOPPED or an ERR follows them.
- A mill may stay silent for as long as a cut or a pause takes, and is disconnected if it stops for a
  minute in the middle of a report. During a run it's never disconnected for not reading, since the
  spool can't tell that from reading slowly. If it has lost power, its job shows as running until it
  connects again or TCP gives up on it, which can take a quarter of an hour or more.
- Once its run has ended, a mill that's seen to read nothing for a minute is disconnected, and may miss
  its STOPPED or its ERR.
- An operator is disconnected after 15 silent minutes, even in an upload, and after a line that isn't
  a command or is too long.
- A run doesn't begin if one of its lines is longer than the mill's buffer.
- Every operator may do everything. Each approval and HOLD is logged with the operator's name.
