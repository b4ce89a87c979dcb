# Machining Program Spool

The spool is a TCP server for a machine shop whose older mills can't hold a whole cutting program.
An operator uploads a program in G-code and queues it as a job for a mill. The spool then feeds it to
that mill a line at a time, as the mill reports room in its buffer.

If a job is interrupted, the spool goes back to the last line that began with the tool raised. It
offers a *preamble*, which is a few lines that restore the units, the tool, the feed and the position
there. The job only goes on once an operator has approved that restart.

## Starting the spool

    stet build
    export OPERATORS=ann:change-this-operator-token MACHINES=mill:change-this-machine-token
    tmp/main --listen 127.0.0.1:9000 --data data

Each variable is a list of `name:token`, with commas between. Use random tokens. Nothing is
encrypted, so keep the spool on the shop's own network. It saves its programs and jobs in the folder
that `--data` names.

## Running a job

You can play both the operator and the mill. Start with an empty data folder, and open a connection
for each, as with `nc 127.0.0.1 9000`. Type what follows each `>`. The other lines are the spool's.

The operator uploads a program that cuts a slot, and queues it. `5mm` is the program's *clearance*,
which is the height from which the tool counts as raised.

    operator> OPERATOR change-this-operator-token
              OK ann
    operator> UPLOAD slot 5mm
    operator> G21 T1 M6
    operator> G0 X0 Y0 Z5 S900 M3
    operator> G1 Z-1 F100
    operator> X40
    operator> G0 Z5
    operator> M30
    operator> END
              OK 6
    operator> QUEUE slot mill
              OK 1

The mill says that its buffer has 80 bytes, asks what's next, and says that it's ready for job 1.
That begins a *run*. Even a first run has a preamble, which clears what an earlier job left. The spool
sends the lines that fit, and sends more when the mill has made room.

        mill> MACHINE change-this-machine-token 80
              OK mill
        mill> NEXT
              NEXT 1 slot
        mill> READY 1
              JOB 1 slot from=1 preamble=6 lines=12
              LINE 1 G17 G40 G80 G94
              LINE 2 G91 G28 Z0.
              LINE 3 M5
              LINE 4 G98 M9
              LINE 5 G0 G49 G54 G90
              LINE 6 F0. S0
              LINE 7 G21 T1 M6
        mill> RECEIVED 7
        mill> EXECUTED 7
        mill> SPACE 80
              LINE 8 G0 X0. Y0. Z5. S900 M3
              LINE 9 G1 Z-1. F100.
              LINE 10 X40.
              LINE 11 G0 Z5.
              LINE 12 M30
        mill> RECEIVED 12

If the mill now said `EXECUTED 12`, it would be told `DONE 1`, and the job would be finished.

## Restarting a job

Suppose instead that the mill stops with the tool down in the part. It has finished nine lines, which
are the preamble and the program's first three. The spool closes its connection.

        mill> EXECUTED 9
        mill> STOP
              STOPPED

The operator asks for an offer. It goes back to line 3, since that's the last line that began with
the tool raised, and it shows the preamble. The approval names the job, the run and that line.

    operator> OFFER 1
              OK 10 run=1 line=3 executed=3
              G17 G40 G80 G94
              G91 G28 Z0.
              M5
              G98 M9
              G0 G21 G49 G54 G90
              T1 M6
              S900 T1 M3
              G0 X0. Y0.
              G0 G49 Z5. M9
              G0 G90 F0.
    operator> APPROVE 1 1 3
              OK
    operator> STATUS 1
              OK 1 approved machine=mill program=slot lines=6 runs=1 received=6 executed=3 line=3

Until the restart begins, `HOLD 1` takes the approval back. The mill's later jobs wait until this one
is finished or canceled.

Open a new connection for the mill. It gets that preamble, and then the program's lines 3 to 6.

        mill> MACHINE change-this-machine-token 80
              OK mill
        mill> READY 1
              JOB 1 slot from=3 preamble=10 lines=14
              LINE 1 G17 G40 G80 G94
              LINE 2 G91 G28 Z0.
              LINE 3 M5
              LINE 4 G98 M9
              LINE 5 G0 G21 G49 G54 G90
              LINE 6 T1 M6
              LINE 7 S900 T1 M3
        mill> RECEIVED 7
        mill> EXECUTED 7
        mill> SPACE 80
              LINE 8 G0 X0. Y0.
              LINE 9 G0 G49 Z5. M9
              LINE 10 G0 G90 F0.
              LINE 11 G1 Z-1. F100.
              LINE 12 X40.
              LINE 13 G0 Z5.
              LINE 14 M30
        mill> RECEIVED 14
        mill> EXECUTED 14
              DONE 1

## What an operator has to watch for

### Before you use a mill

The spool hasn't been tried on a real mill. Check that each of yours works as it assumes:

- It takes the Fanuc-style codes that are listed under "The G-code".
- `X10.` means ten units. The spool sends `X10` that way, so a program that was written in a mill's
  smallest steps would be misread.
- `G91 G28 Z0.` raises the tool clear, and leaves the length offset in force.
- G49 moves nothing.
- M6 leaves the tool up, stops the spindle, and leaves the coolant and the length offset as they were.
- **L0 drills nothing.** With the tool at Z10, `G81 Z-8. R2. L0` puts the cycle in force and moves
  nothing, and the next hole under G98 ends at Z10. Every restart inside a cycle relies on this. With
  X or Y, an L0 line moves across, by one step in G91.
- G80 brings back the G0 or G1 from before the cycle, and changing straight to another cycle keeps
  the starting height.
- `P500` is half a second, and a G4 in a cycle drills nothing and leaves the cycle's P alone.
- **M0 stops the spindle and the coolant,** and they stay off after the start button is pressed,
  until the program turns them on. It changes nothing else, and in a cycle it drills nothing.
- M1 does the same when the optional-stop switch is on, and nothing when it's off.
- While it's paused, the mill keeps its connection and takes the lines that it has room for. It only
  confirms the stop's line as executed once it has gone past it.

Run each mill's first restart with no part on the table.

### When you write and upload a program

**The clearance has to be above the part and its clamps.** The spool takes any height on trust, even
zero or less, and a preamble makes a rapid move down to the restart's height.

**A cut after M0 needs its own M3 or M4.** M0 stops the spindle, and the spool doesn't refuse a program
that then feeds the stopped tool into the part, just as it doesn't after M1 or M5. Mind this when you
add an M0 to a working file.

**Put M5 and M9 before an M1, or give the spindle and the coolant again after it.** The spool can't
see the optional-stop switch, so it doesn't know whether an M1 turned them off. Until the program has
set whichever was on, a restart goes back to the M1 or earlier, and cuts that stretch again.

**G98 gives the closest restarts between holes,** since each hole then ends at the cycle's starting
height. A job can restart between two holes wherever the tool is at that height, and at the clearance
or above. Under G99 with a lower R, a restart goes back to before that stretch of holes, and drills
them again.

### Before you approve a restart

**Move an undercutting tool, such as a T-slot cutter, clear of the part.** Every preamble goes
straight up from where the mill stopped.

**If the offer has `before_m0=N`, check the part.** The restart goes back before the M0 at line N,
which the mill has passed or may be paused at. The spool can't know what was done there. If the part
was turned over, or it or its clamps were moved, at that stop or a later one, put them back as they
were at the offered line, or cancel the job. Otherwise the earlier cuts are made in the wrong place.
An M1 brings no warning.

**Lost confirmations can hide that warning,** since it goes by the offer's `executed`. That can be too
low after a crash, a full disk or a replaced connection, or if the mill stopped before it reported. It
also starts again from the restart line in each run. So compare it with how far the part really got.

### When you take an approval back

**A HOLD doesn't stop an APPROVE that's still unanswered.** Both can get OK, and the mill is then fed.
Wait for the APPROVE's reply before you send HOLD, or check STATUS again afterwards.

### When you upgrade the spool

Data that an earlier version saved still opens. To go back to a version without M0 and M1, you need a
copy of the data from before the upgrade.

## The protocol

Every message is a line of words, which a caller ends with LF or CR LF. A refusal is
`ERR word explanation`. After `ERR down` or no reply, a change may or may not have been saved, so look
before you send it again.

**An operator** begins with `OPERATOR token`. A listing is `OK n` and then n lines.

| Request | What it does |
|-|-|
| `UPLOAD name clearance`, the program, `END` | Saves a program. The tool counts as raised when Z is at least `clearance`, such as `5mm` or `0.2in` |
| `PROGRAMS`, `DELETE name` | Lists the programs, or deletes one that no unfinished job needs |
| `QUEUE name machine` | Adds a job to a machine's queue, and gives its id |
| `JOBS machine`, `STATUS job` | Shows a machine's unfinished jobs, or any one job. An approved job's line ends with `line=L`, the line that was approved |
| `CANCEL job` | Ends a job that isn't running |
| `OFFER job [line]` | Shows an interrupted job's restart point and preamble. With `line`, the point is no later than that, which helps if the tool broke before the mill stopped. The first line ends with `before_m0=N` if there's an M0 after the offered line, and no later than the first line that isn't recorded as executed. N is the first such line |
| `APPROVE job run line` | Approves the restart that an offer showed |
| `HOLD job` | Takes back an approval that hasn't been used. The job is interrupted again, with its progress and run number as they were. One that's already interrupted gets OK too, and any other gets `ERR running`, `not_held`, `over` or `missing` |

**A mill** begins with `MACHINE token bytes`, which states the size of its buffer. A line takes its
length plus one byte, without the `LINE n ` before it. Each run numbers its lines from 1, and begins
with a preamble, even the first.

| The mill says | It means |
|-|-|
| `NEXT` | What should I set up? This changes nothing, and gets `ERR order` during a run |
| `READY job` | My buffer is empty, and I'm set up for this job |
| `RECEIVED n` | I have every line through n |
| `EXECUTED n` | I've finished every line through n, all of which I've acknowledged as received |
| `SPACE bytes` | I have this much room for the lines after my last RECEIVED |
| `STOP` | I've been interrupted. The reply is `STOPPED`, and the connection closes |

| The server says | It means |
|-|-|
| `NEXT id program`, `NEXT none` | This is the mill's oldest unfinished job, or it has none |
| `JOB id program from=L preamble=P lines=N` | A run of N lines follows: P of preamble, and then the program from its line L |
| `LINE n text` | The next line, which may be empty |
| `DONE id` | The job is finished |
| `WAIT id` | That job was interrupted, and begins once it's approved |
| `CANCELED id` | That job won't be run |

READY has to name the mill's oldest unfinished job, or one of its own that's over, which gets `DONE`
or `CANCELED` and leaves the connection open. A later job gets `ERR not_next`, and any other gets
`ERR missing`. Only a connection's latest READY counts, and it begins one run at most.

A line is sent only if it fits both the space that was last reported and, with the lines that aren't
yet executed, the whole buffer. So send SPACE after EXECUTED. READY reports the whole buffer as free,
until a SPACE says otherwise. Any ERR closes a mill's connection. However a connection ends, its job
is interrupted, and the mill has to discard what's in its buffer.

A mill may read as slowly as it likes. Every whole, valid report that reaches the spool counts, in
order, however the connection then ends, except those after a STOP or a refused report. A crash, a full
disk or a replaced connection may still lose some. **Let the last reports leave before hanging up,** by
waiting for `STOPPED` or for a second or two. A mill that closes its socket with lines unread makes
its own system throw away whatever it hasn't sent yet.

## The G-code

    G0 G1 G2 G3  X Y Z I J R F     moves, with arcs in the XY plane
    G20 G21  G90 G91  G54 to G59   units, absolute or incremental, work offsets
    T M6  G43 H  G49               tools and their lengths
    S M3 M4 M5  M8 M9              spindle and coolant
    G91 G28 Z0 (or X0, Y0)         going home
    G81 G82 G83 G73 G85  G80       cycles, with Z R P Q L, and their end
    G98 G99                        where a hole leaves the tool
    G4 P500 (or G4 X0.5)           a dwell, with no other word but N
    M0 M1                          a stop and an optional stop, with no other word but N
    G17 G40 G94                    accepted, and always in force
    M2 M30                         the end, which is required
    N O % ; (comments)             N is sent on, and the rest are dropped

A program has to give its units and load a tool before it moves, and give a feed rate and a position
before it cuts. An O has to be its line's first word, and lines end with LF or CR LF. A `;` outside
parentheses ends a block, so only blanks, more semicolons and comments in parentheses may follow it
on its line. A refusal names the line, and any unknown code. NOTES.md has the finer points.

Once a line has had any word, even an O number, a `%` or an O number on a later line is refused, up to
and including the line with M2 or M30. That catches a file that was cut short with another after it,
so long as the second begins with one of those. Programs that are already saved aren't checked again.

M0 pauses the mill, and stops the spindle and the coolant. M1 does so only if the mill's optional-stop
switch is on. Either may come anywhere before the end, even in a cycle. A pause isn't an
interruption: the job shows as running, and needs no approval. A stop at or after a restart's line is
sent again.

G81 drills, G82 drills and dwells for P, G83 and G73 peck by Q, and G85 reams. Tapping is refused.

- A line with a cycle's code drills a hole, and gives the bottom Z, the height R where feeding begins,
  and its P or Q, even if that cycle is already in force. Q is above zero, and P is 0 to 99999
  milliseconds, with no point.
- The starting height is the tool's Z when a cycle comes into force, and changing straight to another
  cycle keeps it. R has to be above the bottom, and no higher than the starting height.
- Each later line with X or Y drills another hole, and may change Z, R, P or Q from then on. A hole
  leaves the tool at the starting height under G98, and at R under G99.
- Z and R may only be given in G90. In G91, L1 to L9999 repeats a line's step and its hole. With L0, a
  line does everything but drill. Z, R, P, Q and L need X, Y or a cycle's code on their line.
- G80 ends the cycle and brings back the earlier G0, G1, G2 or G3. Any of those four also ends it.
  Until then, M6, G28, I, J and a change of units, work offset or length offset are refused.

A program may have a million lines and 48 MiB, and a line 1,024 bytes. Those 48 MiB are counted without
line ends, in the file or as it's sent, whichever is less. **A file within those limits is only too big if
it would be sent as more than 60 MiB,** with the spaces, points and leading zeros that the spool adds.
That at most doubles it, so no file of up to 30 MiB and a million lines is too big.

The spool holds 10,000 programs, all in memory, and 1,000 unfinished jobs for each machine. Saving a
program of the largest size can pause the feeds for about half a second. A feed also waits while its
confirmations are saved, so a slow or busy disk can pause it for seconds.

## What's proved

`stet prove` proves each of these, within the bounds that follow the list. A *restart point* is a line
that a job can begin again at, with the settings in force just before it.

- **A mill gets the job that it named.** A run only begins for the job in the latest READY that the
  spool has read on that connection, and each READY begins one run at most.
- **No line is skipped.** A restart can't be approved or begun past the first line that isn't
  recorded as executed. That record grows only while the job is running, and only as far as its own
  mill has said EXECUTED in that run. A preamble's lines never count as the program's.
- **A restart waits.** An interrupted job only runs again once that interruption has been approved.
  Only an operator's APPROVE does that, and only for the job, run and line that it names. Nothing
  that a mill sends can.
- **A HOLD holds.** It only gets OK once the job that it names is saved as interrupted, with its
  progress and run number as they were. That job then waits, like any other restart.
- **An approved restart point fits its job.** It has the settings that the earlier lines of that
  job's program leave. Unless it's line 1, the tool is at the program's saved clearance or above, and
  inside a cycle it's at the starting height. An unfinished job's program never changes.
- **The optional-stop switch can't make those settings wrong.** However it was flipped during the
  earlier lines, the mill had just those settings there, including the spindle and the coolant.
- **A run is the preamble, and then the saved program from the restart point.** It's saved as begun
  before any of it is sent.
- **A preamble restores the restart point's settings,** whatever settings the mill was left with.
  That includes G98 or G99, and any cycle with its values, its starting height and the move that G80
  brings back. For line 1, it leaves the units, the tool and X and Y to the program.
- **A preamble cuts nothing.** It raises the tool first, and lowers it only as its last move, to the
  restart's height. It has no cutting move, hole or stop, and never ends the program.
- **Later lines meet the same settings.** After a restart past line 1, each line begins with the same
  position, cycle and other settings as in an unbroken run.
- **A hole ends above its bottom.** The check of an uploaded line only passes a hole that has a known
  place and a feed rate, and leaves the tool above its bottom and no higher than the starting height.
- **A stop stands alone.** That check passes M0 or M1 whenever the line has no other word but N, and
  never otherwise. Such a line drills nothing.
- **An offer warns of an M0.** Its first line has `before_m0=` whenever the program that was searched
  has an M0 after the offered line, and no later than the first line that isn't recorded as executed.
  The search finds the first such M0, and nothing else.
- **Lines go out in order,** numbered, and once each in a run, however little of them the connection
  takes at a time. Nothing else that a mill is sent during a run or a wait begins with LINE.
- **The buffer is never exceeded.** The lines that were sent and aren't confirmed as executed always
  fit the size in the mill's greeting. During a run, no more lines are written while a report that the
  spool has read is waiting to be acted on.
- **OK follows a save.** An upload, a deletion, a job, a cancellation or an approval is only answered
  with OK once a change has been saved.

### Where the proofs stop

- The proofs take the spool's own reading of G-code as given, and assume that the store works and
  that a connection delivers what it's given.
- They only know the settings that are listed under "The G-code". A preamble doesn't undo anything
  else that was set at the mill, such as a G92 shift or a G68 rotation. They know nothing of the part
  or its clamps, so the clearance has to be right.
- They say what may be sent or saved, and not that a job begins, goes on or ends.
- The rules about holes and stops are proved of the check of one line, and not of a whole upload.
- The proof that restart points fit their jobs begins with an empty spool, and follows each change.
  Data that's already on disk isn't checked again at startup.

### Checked at run time

The rules about a preamble rest on a check: each of its lines is read back as it's written, and if
one differs, nothing is offered or begun. The rules in `State.rules` about how a job or a program may
change are proved, and are also checked on every save.

## What's only tested

The tests check the rest on examples and on generated inputs, and no proof covers it.

### Programs

- Each G-code does what the spool takes it to do. A separate model of a mill has to cut the same part,
  and drill the same holes, after any interruption.
- A program is saved and written out as it was meant. It has the clearance that its UPLOAD gave, and
  every word outside its parentheses but its O number.
- An upload puts every line through the check of holes and stops, and refuses a second stop or an O
  number on a stop's line.
- The right programs are refused, including joined files and those over the limits on size.

### Queues and requests

- UPLOAD, DELETE, QUEUE and CANCEL save just what was asked for.
- Each queue keeps its order, the limits on programs and jobs apply, and a token signs in the mill
  that it belongs to.
- STATUS and JOBS show a job as it is, and a HOLD that's refused is told the right reason.
- A mill gets the right reply to NEXT, and to a READY that begins no run. It goes on waiting if a HOLD
  gets there first.
- A queued or approved job begins when its turn has come and its mill is ready, unless a line doesn't
  fit the buffer or the run can't be saved. The proof covers the step that saves the run, but not the
  steps before it.

### Feeding

- The spool sends more whenever a report makes room. The proof only shows that once it's sending, it
  goes on until nothing more fits, the connection is full or a report arrives.
- Every report is acted on, including the space that a mill reports while it waits. One that arrives
  while a run's start is being saved is read before the first line is sent.
- A slow mill is fed to the end, and its reports count however its connection ends. The proof shows
  that a failed write doesn't end a run, but not that the reports are then read.
- A running job is interrupted however its connection ends, and a replaced connection stops being fed.

### Restarts

- An offer goes back no further than it has to, and an M1 only rules out a restart where the switch
  would make a difference. The search is proved to find the latest line that the spool's rules allow.
  No proof says which line OFFER searches back from, or that those rules aren't too strict.
- OFFER searches the job's own program for an M0, and shows the number that it found.
- An offer shows the point and the preamble that its approval then sends.

### Saved data

- What got an OK survives crashes, power cuts and bad disks, and a second server refuses data that's
  in use.
- Data from the versions before cycles and before stops opens, and its jobs restart from the approved
  lines. A job of two joined files that was saved earlier still runs.

## Running the checks

    stet prove --thorough
    stet test --thorough --scripts

A module's own tests are beside it in src/. Those in src/scenes/ run the whole server on a simulated
network, disk and clock, with a file for each subject. They also play whole jobs with generated
reports, interruptions and buffer sizes, and generated turns of a mill and the office.

The scripts in test/ run the built server, and one of them plays the example above. `slow/slow_mill.py`
feeds mills at the pace of a serial link for three minutes, so it's run by hand.
