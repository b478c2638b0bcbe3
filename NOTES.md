# Notes

## Open questions about the spec
None.

## Rules that must always hold
1. If I follow a plan, the first or a later one, I'm never stuck, and I meet every line that wasn't waived or reported as missed. That holds however long each unfinished task takes within its range, and however soon or late a waived task ends after it begins.
2. While I keep to a plan, and tasks keep to their ranges, asking again with the same waivers never brings a new note or a conflict.
3. No instruction depends on the length of a task that hasn't finished.
4. The range of an observed task is never narrowed to make a plan pass.
5. Every window and wait is in whole minutes, and is no tighter than it has to be.
6. I'm only given a conflict, or refused a task's waiver, if the lines that I'm shown really defeat every strategy, whatever order the names were declared in.
7. No line is dropped in silence. One that can't be understood is refused, and never skipped or guessed at. One that's set aside gets a note that says so.
8. A number with a leading zero is never read as minutes.
9. No two events have names that differ only in how their accents or glottal stops were typed.
10. What the log says is fact, even if it broke the plan. Every other event happens now or later, and a running task may end at any minute that's left in its range, including this one.
11. An event that a line, or a chain of lines that each order two events, puts at or after a running task's end is never ready before I've logged that end.

## Other rules
### Input
- There's no limit on a procedure's size.
- An event ends at most one observed task, and can't also be the end of a `choose`. A task may begin at the end of another, but tasks can't form a circle or end at the start.
- An observed task needs a longest time, and may take no time at all. Observed and chosen durations can't be negative.
- An empty range, or a gap from an event to itself, is a mistake in the file (exit 2) and not a conflict.
- `00` and `-05` have a leading zero. `0` doesn't, and a name such as `synop_0600` is fine.
- A name is printed as it was declared. The apostrophe (U+0027), the ʻokina (U+02BB) and ʼ (U+02BC) all count as glottal stops.
- A name can't have an invisible character, a curly quote, or a mark that doesn't follow a letter. A mark may follow the ʻokina or ʼ, which are letters in Unicode, but not the apostrophe.
- Lines end with LF or CR LF. Any other line break inside a line (CR, VT, FF, U+0085, U+2028 or U+2029) is refused, since a comment could hide the statements after it.
- `--log` and `--now` go together, and neither can be repeated. Only one of the two files can be `-`.
- A log's names, numbers, comments and line ends follow the procedure's rules, and so does the number after `--now`.
- A log may be empty. It can't list the start, an event twice, or a minute that's negative or after now. The end of an observed task needs its beginning, at that minute or earlier.
- A log may have the end of a `choose` without its beginning. That line is then judged as a gap is.
- Only the first mistake is reported, looking at the options, then the procedure, then the lines that `--waive` names, then the log. A task's end whose beginning is missing or later is reported at the end's line, and only if every line of the log could be read.

### Plans
- A plan lists events by their earliest minute, which needn't be the order on the day. It leaves out most instructions that others imply.
- Of events that always share a minute, one leads and the others are done "as soon as" it happens. An observed one leads, or else the first that was declared.
- In rule 11, a line orders two events unless its range lets either come first. Missed lines and waived gaps don't count, but a chain may pass through a logged event. An event that would otherwise be ready gets a `not before` for each such end.
- Once every event has happened there's no plan, and the exit code is 0 unless a line was missed.

### Notes and conflicts
- Notes come in line order. A task that's out of range doesn't change the exit code.
- A line of the procedure or the log is quoted without its comment, and with one space between words.
- A line is only `Missed:` if it can't be met even with no other line to keep to, not even an `observe`. So a deadline that's only at risk isn't missed, and it's for staff to decide whether to waive it.
- A conflict for a log quotes the log's entries for the events that its lines name.

### Waivers
- A waived line's number is written as a conflict quotes it, so `06` and `+6` are refused. A repeated number counts once.
- The file and the log are still checked against every line, waived or not.
- A waived line gets that note and no other, and a first plan then promises "every other gap and deadline". The rest of the answer, and the exit code, are what blank lines would get, unless that's a plan with a waived task still to end.
- A waived task's end is never ready or due. An event that mustn't come long before it waits for it, and one that has to come at or before the task's beginning gets no instruction about its end.
- A refusal's lines have none to spare if blanking any one would end it, as with a conflict. So it may quote an `observe` line, though waiving that wouldn't help. If it takes several waived tasks to defeat staff, it names the first.
