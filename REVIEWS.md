# Reviews
Bugs 1 to 3 below have since been fixed, by the ticket "Wait for a task to end, waived or not". It also settled the first four things that the first review left for the owner, and a repeated `--log`.

## 2027-01-08, of 6dad6c1
Two bugs, both in waiving an `observe` line whose task hasn't ended. None was found without that.

### Bugs

**1. A waiver gives "Controllable" for a plan that leaves staff stuck for good.**

    start shift
    event release burst bulletin
    observe release -> burst: 70 to 110
    gap burst -> bulletin: at least 10
    gap bulletin -> release: at least 5

This rightly gets a conflict that quotes lines 3, 4 and 5. Waiving the first, by `--waive 3`, exits with 0 and prints:

    Waived: line 3: observe release -> burst: 70 to 110

    Controllable: keep to every line below, and every other gap and deadline will be met.

    shift: minute 0
    burst: do at minute 0 or later
    bulletin: do at minute 10 or later
      at least 10 minutes after burst
    release: do at minute 15 or later
      at least 5 minutes after bulletin

The balloon mustn't be released until it has burst. No flight of any length meets lines 4 and 5, so there should be no plan, but a refusal or a conflict. Rule 1 in NOTES.md says that a plan never leaves me stuck, and README.md that a waiver gives staff no say in when a task ends. It is the answer for a blank line, as the ticket asks, but NOTES.md already puts its rules above that.

**2. A good waiver is refused because of the order of the names on an `event` line.**

    start shift
    event release report burst
    observe release -> burst: 70 to 110
    gap burst -> report: exactly 0

With the log `release at 30`, the flight is overdue at `--now 141`. Adding `--waive 3` should give a plan, with exit 0: report as soon as the burst happens. That holds whenever the flight ends, so the reason that NOTES.md gives for departing from the ticket doesn't apply. With `event release burst report`, the program prints just that plan. With the order above, it exits with 2, with or without the log:

    deadlines: --waive: line 3 is a task that hasn't ended, and a plan without it would have staff time burst, which they can only observe

### For the owner to decide
Line numbers here are those of the procedure in README.md.

- **A waived flight's burst is listed as ready, even before the release.** An empty log with `--now 10 --waive 5 --waive 6` gives `Ready now: burst, report`, and a release from minute 30. NOTES.md asks about this wording.
- **A waiver hides a slip in the log.** The log `burst at 20` is refused, since it has no release. With `--now 20 --waive 5` it's accepted, and staff are told to release the balloon that has burst (exit 0).
- **An overdue flight can't be waived by itself.** For `release at 30` and `--now 141`, `--waive 5` is refused, even with the deadline waived too. The message doesn't say that line 6 is the one in the way.
- **An event is ready before the task that it follows has ended.** With `observe fill -> filled: 10 to 25`, `gap filled -> release: at most 20`, the log `fill at 5` and `--now 30`, the answer is `Ready now: release`, with no word of waiting. If the filling overruns, the balloon goes unfilled. NOTES.md has this as a rule.
- **Some of a log can be lost with no warning.** `--log a --log b` reads only b, so an event in a is listed as still to do. `- --log /dev/stdin` reads an empty log from a pipe. A log that's cut short inside a number, as in `release at 4`, is taken as fact.
- **A long conflict takes minutes.** `relay 500 -1` from test/large.sh (1,001 events, a minute short) took 6 minutes on a busy machine, where its plan takes about a second. That's well past README.md's 35 seconds for 700 lines, but no office is likely to have such a procedure.

### What was tried
- 550,000 runs on random procedures of 4 to 20 events, grown a gap at a time, with many ties and tasks of no length. None panicked or hung.
- 128,000 small procedures, most with a log and some with waivers, against a separate model that plays out every strategy. They agreed on the notes, the verdicts, the exit codes and conflicts of up to three lines. For the 66,000 plans whose windows all close, they agreed on the windows and the allowed schedules, and every ready event was safe.
- 17,000 shifts run from `Ready now` and `Due by` alone, asking again each minute, of which 3,600 had a waived task. Six got stuck as in bug 1, and the rest met every line that wasn't waived. Reversing the declarations found bug 2.
- Odd numbers after `--waive` and `--now`, repeated options, a link, a folder, pipes, the program's own output as input, a procedure as its own log, closed streams and a full disk.
- A gap between every pair of 400 events (8 seconds at most), 200 events that each wait for 200 tasks, and one line 100,000 times.

## 2027-01-08, of b406130
One new bug, again in waiving a task that hasn't ended. The code hasn't changed since the review above, so its two bugs are still open.

### Bugs

**3. A task can't be waived if the next task begins at its end and may take no time.**

    start shift
    event release burst received
    observe release -> burst: 70 to 110
    observe burst -> received: at most 10

With the log `release at 30`, the flight is overdue at `--now 141`. Adding `--waive 3` should give a plan, with exit 0. The ticket asks for the answer that a blank line gets, and that answer holds whenever the flight ends, since the procedure has no gap or deadline to miss. So the reason that NOTES.md gives for departing from the ticket doesn't apply. With or without the log, the program exits with 2:

    deadlines: --waive: line 3 is a task that hasn't ended, and a plan without it would have staff time burst, which they can only observe

With `1 to 10` or `exactly 0` on line 4, the waiver is accepted. Unlike bug 2, the order of the names doesn't matter. Waiving line 4 as well gets an answer, but it says `Ready now: burst, received`, and loses a range that was good.

### For the owner to decide
- **A plan can have an instruction for something that can't happen.** With `observe fill -> filled: at most 25` and no waiver, `fill` gets the line `if filled happens first, at once`. The filling can't end before it begins, so the line is harmless, but it could puzzle staff.
- **Tasks that may take no time are much slower, in the order in which they happen.** Take 399 lines `observe e0 -> e1: 0 to 9`, `observe e1 -> e2: 0 to 9` and so on, and `deadline e399: 3590`. That conflict took 150 seconds, and 8 with the lines reversed. One of 300 lines took 40 seconds, where README.md gives 2, which is right for `1 to 9`. At 100 events it's under a second, so no office is likely to notice.

### What was tried
- 270,000 random procedures of 8 to 60 events, with runs of tasks, up to 18 waits, times in the millions, and gaps pushed to the last minute that works or one past it. A separate checker agreed on every verdict and every window, including those that never close.
- The 39,000 conflicts among those, of up to 37 lines. None had a line to spare, and each step under `Why:` was read back from the printed text and followed from what it cites.
- 60,000 shifts of 4 to 25 events, asking again as they went. In two of five, staff broke the plan and tasks left their ranges. The notes, exit codes, windows, `Due by` and the conflicts' lines and log entries were right. With up to 10 events, `Ready now` left out a safe event only if it was to follow another in that minute.
- 15,000 shifts that kept a waiver from the first plan on. For staff who kept to the plan, asking again never brought a refusal.
- Odd text in both files: no-break spaces, control characters, UTF-16, byte order marks, other digits and dashes, keywords as names, and accents in several scripts.
- A file name that isn't UTF-8, a log from a named pipe, and non-blocking streams that stall for 35 seconds.
