# Notes

## Rules that must always hold
1. A restart never skips a line that the mill didn't confirm as executed.
2. An interrupted job doesn't move again until an operator has approved that restart. A HOLD that's
   answered with OK takes the approval back, even if a crash follows or a run was about to begin.
3. The preamble restores exactly the settings that were in force at the restart line.
4. A job only restarts where the tool is raised. The preamble never drags the tool through the part,
   drills no hole, and has no M0 or M1.
5. A mill is never sent more than its buffer holds.
6. A run has its program's lines from the restart line on, in order, with none lost or repeated. So
   it has each of their M0s and M1s in its place, and drills exactly their holes, as the program
   has them.
7. A program, a job or an approval that was answered with OK survives a crash, a power cut or an
   upgrade, with the same restart lines.
8. No word outside parentheses is dropped from an accepted program, apart from its O number.
9. A mill is only ever fed the job that its latest READY named.
10. An offer always says when it goes back before an M0 that the mill is recorded as having reached.
11. A mill that keeps reporting is fed to the end, however slowly it reads.
12. A line that a mill confirmed isn't forgotten because the mill was slow, or hung up once its last
    reports had left.

## Other rules

### Programs
- A program can't be replaced. Delete it first, or use another name.
- Lines keep the numbers that they have in the uploaded file. They're sent in capitals, with their
  words in a fixed order and no comments. G17, G28, G40, G80, G94 or M6 is sent once if a line
  has it twice. Any other repeat is refused.
- A length is at most 9999.9999 either way, with four decimal places, and is never rounded.
- A program begins in G0, G49, G54, G80, G90 and G98, with the spindle and coolant off.
- A tool change, or a change of units or work offset, makes the position unknown. So does G28 for its
  axes, and a change of length offset for Z. The program has to give it again with an absolute G0
  before it cuts, and no restart is made until then. A change of units also clears the feed rate.
- A program is refused if it turns the spindle with no S, or moves in the same line as M6. That
  includes S0 while an M1 may have left the spindle turning.
- Every line in a cycle needs a feed rate, so F0 is refused there even by itself. A preamble couldn't
  put a cycle back without one.
- A line in a cycle may repeat the units, the work offset or the length offset that's in force. G0 to
  G3 end a cycle before the rest of their line, as G80 does.
- A dwell has either P or X, and not both. An O number counts as another word on its line, and on a
  stop's.
- A refusal names an unknown code in capitals, with no leading zeros. That includes one with a
  fraction, such as G84.2, and a word with an unknown letter, such as A90.

### Restarts
- No restart is made while G2 or G3 is in force, or while G80 would bring one back, since most mills
  refuse those without a move.
- Once a cycle has ended, only the clearance counts, even if the tool is still at the cycle's R.
- After an M1, a spindle that was turning is unknown until M3, M4, M5, M6 or M0, and coolant that was
  on is unknown until M8, M9 or M0.
- An approval lasts until it's used or a HOLD takes it back. Until then, approving another line
  changes it.
- Every operator may do everything. Each approval and HOLD is logged with the operator's name.

### Runs
- A run doesn't begin if one of its lines is longer than the mill's buffer.
- A mill is told WAIT once. Another READY for the job that it waits for gets no reply.
- A run has begun once it's being saved, a moment before its JOB line. A READY or a NEXT that crosses
  with that gets `ERR order`, and interrupts the job. No line is sent if it arrives during the save.
- A report counts as soon as it arrives, even while lines wait for the mill to read them. A STOP or a
  SPACE doesn't take back the lines that were already being written, and STOPPED or an ERR follows them.
- A full disk doesn't stall a running job, though no run can begin or be marked done. A job whose
  connection ends meanwhile shows as running, and becomes interrupted by itself once there's room.

### Connections
- A machine's new connection replaces its old one, and interrupts its job. The old one then gets no
  lines but those that were already being written.
- A mill may stay silent for as long as a cut or a pause takes, and is disconnected if it stops for a
  minute in the middle of a report. During a run it's never disconnected for not reading, since the
  spool can't tell that from reading slowly. If it has lost power, its job shows as running until it
  connects again or TCP gives up on it, which can take a quarter of an hour or more.
- Once its run has ended, a mill that's seen to read nothing for a minute is disconnected, and may miss
  its STOPPED or its ERR.
- An operator is disconnected after 15 silent minutes, even in an upload, and after a line that isn't
  a command or is too long.
