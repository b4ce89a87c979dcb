# Reviews

## 2027-01-07, at a428b9c

One small bug, and no wrong restart, lost line or overfilled buffer. A `/` below separates lines.

### Bug

**A file within both size limits is refused as too big.**
- Input: `UPLOAD compact 5mm`, and a million lines written without spaces, 46,999,902 bytes in all.
  They are `G21 T1 M6` / `G0 X0. Y0. Z5. F200. S900 M3`, then for each i from 0 to 999,996
  `N{1000000+i}G1X-{1000+i%8000}.1234Y-1234.5678Z-10.0625F1200`, and then `M30`.
- Right answer: `OK 1000000`. README.md says "A program may have a million lines and 48 MiB", and
  this file has 44.8 MiB. Neither it nor NOTES.md gives another way to measure a program.
- What happened: `ERR gcode line 967918 makes the program too big`. Nothing was saved.

### For the owner to decide

Each of these follows README.md or NOTES.md, but could spoil a part or a tool. The clearance is
`5mm` unless it's given.

1. **Should a cut after M0 with no M3 be refused?** `G21 T1 M6` / `G0 X0 Y0 Z10 S900 M3 M8` / `M0` /
   `G1 Z-5 F100` / `X40` / `G0 Z10` / `M30` gets `OK 7`, and feeds a stopped tool into the part. A hole
   after an M0 in a cycle is accepted too. Adding an M0 by hand to a working file does just this.
2. **Should an offer warn that it goes back past an M0 that's already done?** `G21 T1 M6` /
   `G0 X0 Y0 Z10 S900 M3` / `G1 Z-1 F100` / `G0 Z10` / `G91 G28 Z0` / `M0 (turn the part over)` /
   `G90 T2 M6` / `G55 G0 X0 Y0 M3` / `Z10` / `M30`, stopped after 7, is offered line 5. The preamble
   brings tool 1 down, spinning, to Z10 in G54, though the part or its clamps may have been moved.
3. **Should one M1 with the coolant on rule out every later restart?** `G21 T1 M6` /
   `G0 X0 Y0 Z10 S900 M3 M8` / `M1` / `T2 M6` / `G0 X0 Y0 Z10 M3` / `G1 Z-1 F100` / `G0 Z10` / `T3 M6` /
   `G0 X9 Y9 Z10 M3` / `G1 Z-1` / `M30`, stopped after 9, is offered line 3, so all of tool 2's work is
   cut again. Neither the upload nor the offer says why. This is the open question in NOTES.md.
4. **Should a clearance of zero or less be refused?** With `-5mm`, README.md's `slot`, stopped after
   4, is offered line 5, and its preamble makes a rapid move down to Z-1, in the cut.
5. **Should a job that ends while the disk is failing be finishable without cutting?** The mill
   confirmed all of `slot`, and got `ERR down`. The job then showed as interrupted with `executed=0`,
   so the only choices were to cut it all again or to cancel it.

### What was tried, on the built server

- About 11,500 drawn programs with cycles, stops, units and offsets, against a model mill written
  for this review, with the switch on, off and flipped. All 380,000 offers gave the latest point with
  the right settings, and 34,000 restarts sent the offered preamble and then the rest.
- 200 approved jobs that the version before stops saved got the same offers and runs in this one.
- About 100 odd lines: numbers, comments, bytes that aren't text, and lines at the length limit.
  Requests that were cut short did nothing.
- 50 programs of a million lines and 48 MiB, uploaded during a cut, and then a kill and a start.
  Nothing was lost. The feed paused for up to 0.6 s, and usually 0.3 s, at each save.
- Nearly full memory, failing writes, SIGTERM in a run, and a second server on the same data.
- Wrong tokens, a replaced connection, stale approvals, and 400 races of APPROVE with HOLD or CANCEL.
- A two-minute pause at M0 and in an upload. A paused mill that states a 1 GiB buffer and reads
  nothing is interrupted after a minute, as NOTES.md says.
- A data file cut by hand. Cut in half, it's refused. With its last 20 bytes cut, the server logs
  that and starts without its last change, which there was a HOLD.
