# Reviews

## 2027-01-07, at a428b9c

One small bug, and no wrong restart, lost line or overfilled buffer. A `/` below separates lines.

### Bug

**A file within both size limits is refused as too big.**
- Input: `UPLOAD compact 5mm`, and a million lines written without spaces, 46,999,902 bytes in all.
  They are `G21 T1 M6` / `G0 X0. Y0. Z5. F200. S900 M3`, then for each i from 0 to 999,996
  `N{1000000+i}G1X-{1000+i%8000}.1234Y-1234.5678Z-10.0625F1200`, and then `M30`.
- Right answer: `OK 1000000`. README.md says "A program may have a million lines and 48 MiB", and
  this file has 44.8 MiB. Neither it nor NOTES.md gives another way to measure a program.
- What happened: `ERR gcode line 967918 makes the program too big`. Nothing was saved.

### For the owner to decide

Each of these follows README.md or NOTES.md, but could spoil a part or a tool. The clearance is
`5mm` unless it's given.

1. **Should a cut after M0 with no M3 be refused?** `G21 T1 M6` / `G0 X0 Y0 Z10 S900 M3 M8` / `M0` /
   `G1 Z-5 F100` / `X40` / `G0 Z10` / `M30` gets `OK 7`, and feeds a stopped tool into the part. A hole
   after an M0 in a cycle is accepted too. Adding an M0 by hand to a working file does just this.
2. **Should an offer warn that it goes back past an M0 that's already done?** `G21 T1 M6` /
   `G0 X0 Y0 Z10 S900 M3` / `G1 Z-1 F100` / `G0 Z10` / `G91 G28 Z0` / `M0 (turn the part over)` /
   `G90 T2 M6` / `G55 G0 X0 Y0 M3` / `Z10` / `M30`, stopped after 7, is offered line 5. The preamble
   brings tool 1 down, spinning, to Z10 in G54, though the part or its clamps may have been moved.
3. **Should one M1 with the coolant on rule out every later restart?** `G21 T1 M6` /
   `G0 X0 Y0 Z10 S900 M3 M8` / `M1` / `T2 M6` / `G0 X0 Y0 Z10 M3` / `G1 Z-1 F100` / `G0 Z10` / `T3 M6` /
   `G0 X9 Y9 Z10 M3` / `G1 Z-1` / `M30`, stopped after 9, is offered line 3, so all of tool 2's work is
   cut again. Neither the upload nor the offer says why. This is the open question in NOTES.md.
4. **Should a clearance of zero or less be refused?** With `-5mm`, README.md's `slot`, stopped after
   4, is offered line 5, and its preamble makes a rapid move down to Z-1, in the cut.
5. **Should a job that ends while the disk is failing be finishable without cutting?** The mill
   confirmed all of `slot`, and got `ERR down`. The job then showed as interrupted with `executed=0`,
   so the only choices were to cut it all again or to cancel it.

### What was tried, on the built server

- About 11,500 drawn programs with cycles, stops, units and offsets, against a model mill written
  for this review, with the switch on, off and flipped. All 380,000 offers gave the latest point with
  the right settings, and 34,000 restarts sent the offered preamble and then the rest.
- 200 approved jobs that the version before stops saved got the same offers and runs in this one.
- About 100 odd lines: numbers, comments, bytes that aren't text, and lines at the length limit.
  Requests that were cut short did nothing.
- 50 programs of a million lines and 48 MiB, uploaded during a cut, and then a kill and a start.
  Nothing was lost. The feed paused for up to 0.6 s, and usually 0.3 s, at each save.
- Nearly full memory, failing writes, SIGTERM in a run, and a second server on the same data.
- Wrong tokens, a replaced connection, stale approvals, and 400 races of APPROVE with HOLD or CANCEL.
- A two-minute pause at M0 and in an upload. A paused mill that states a 1 GiB buffer and reads
  nothing is interrupted after a minute, as NOTES.md says.
- A data file cut by hand. Cut in half, it's refused. With its last 20 bytes cut, the server logs
  that and starts without its last change, which there was a HOLD.

## 2027-01-07, a second review, at cbb2553

Two bugs, both with a mill that has a large buffer and reads slowly. No line was skipped, and no
preamble was wrong. The bug and the questions above are still open.

### Bugs

Both use this program of 100,003 lines, with a clearance of `5mm`, queued as job 1: `G21 T1 M6` /
`G0 X0 Y0 Z5 F200 S900 M3`, then 50,000 times `G1 X10.1234 Y20.1234 Z-1.1234` / `G0 Z5`, and then `M30`.

The mill states a buffer of 524288 bytes and says `READY 1`. It reads 96 bytes from its socket every
0.1 s, which is the pace of a 9600-baud serial link. After each read it sends `RECEIVED n`,
`EXECUTED n` and `SPACE 524288`, where n is its last whole line. This was over loopback, with Linux's
usual socket buffers, so the sizes and times may differ on the shop's network.

**1. A mill that keeps reading and reporting is cut off in the middle of a job.**
- Input: the mill just goes on as above.
- Right answer: it's fed to the end, and gets `DONE 1`. NOTES.md only disconnects a mill that stops for
  a minute in a report, or "reads nothing for a minute". This one reads and reports ten times a second.
- What happened: the connection was reset after 61 s, with no ERR, and the job was interrupted. The
  log said that the mill "didn't read anything for 60000 ms or more". On a real mill, the cut would
  stop wherever the tool was.
- A buffer of 256 KiB did the same, and so did 19200 baud with 512 KiB and another program. A buffer of
  128 KiB was still being fed after five minutes, and at 115200 baud the job finished.

**2. Lines that a mill confirmed are forgotten when its connection ends, and are cut again.**
- Input: after 30 s the mill has said `EXECUTED 1046`. It says `STOP`, and hangs up 2 s later.
- Right answer: `STATUS 1` shows `executed=1040`, and `OFFER 1` gives line 1041, as they do when the
  buffer is 64 KiB. README.md says that every report is acted on, and that an offer goes back no
  further than it has to. NOTES.md only lets a crash or a full disk lose confirmations.
- What happened: `executed=30`, and an offer of line 31, so 1,010 confirmed lines are cut again.
  Nothing warns the operator, who can't approve any later line.
- At 115200 baud, stopping after 5 s, 2,013 confirmed lines were recorded as 416. When bug 1 struck,
  2,087 were recorded as 30. A mill with a 4 KiB buffer that read at full speed and hung up at once
  lost its last confirmations in 125 of 406 tries. With 256 bytes it lost none in 200.

### For the owner to decide

1. **Should a HOLD also stop an APPROVE that was sent before it, and isn't answered yet?** A job of a
   million lines is interrupted after 999,850, and its mill has been told WAIT. Ann sends
   `APPROVE 1 1 999800` and hangs up. Bob sends `HOLD 1` 0.1 s later and gets OK, and `STATUS 1` says
   interrupted. Then the approval lands, and the mill is fed. The two requests overlap, so either order
   is fair, but Bob would take rule 10 to mean that the mill stays still. The gap is under 0.2 s here.
2. **Should code after a closing `%` be refused?** This is a file that was cut short, with a second
   one after it: `%` / `O1` / `G21 T1 M6` / `G0 X0 Y0 Z10 S900 M3` / `G1 Z-5 F100` / `%` / `O2` / `G21` /
   `G0 X50 Y50` / `Z10` / `M30` / `%`. It gets `OK 11`, since README.md drops every `%` and O, and the
   mill would make a rapid move through the part at Z-5. The first file by itself is refused.
3. **Should APPROVE warn that a preamble won't fit the mill's buffer?** `G21 T1 M6` / `G0 X0 Y0` /
   `S900 M3 F100` / `G43 H1 Z12.3456` / `M8` / `G1 Z-1` / `M30` begins in a buffer of 20 bytes. Stopped
   after 5, line 6 is offered and approved, and READY then gets `ERR small_buffer`. This needs a tiny
   buffer, and is safe.

### What was tried, on the built server

- Mills that read at 9600 to 115200 baud, with buffers of 4 KiB to 16 MiB, and mills that hang up
  straight after a report.
- Data from the first version, and from those before cycles and before stops, with 150 jobs each that
  were queued, running, interrupted or approved. All kept their progress and restart lines. Each old
  version refuses the upgraded data, and leaves it usable.
- 120 kills while four mills cut and restarted, with 781 failed syncs among them. In 1,235 runs, none
  skipped a line or began unapproved, and no failed sync stopped a cut.
- Sixteen uploads of a million lines at once, two to each name, during cuts. With memory limited to
  1 GiB, twelve were dropped with no reply, and the mill's jobs still finished.
- A million lines confirmed one at a time through 256 bytes. That took 41 s, and memory didn't grow.
- 600 strangers at a time on a full server. A cutting mill and a waiting mill kept their places.
- The data folder reached through a link, and removed, moved or replaced while in use. Changes get
  `ERR down`, at once or within 3 s. Copying a backup over the files of a running server isn't noticed:
  changes still get OK, and the next start refuses the data as damaged.
- About 380 single flipped bits in the data. Each was refused, or left the job as it was.
- 6,000 drawn requests and reports, numbers at the edge of 64 bits, and programs in the style of two
  CAM packages. Nothing panicked.
