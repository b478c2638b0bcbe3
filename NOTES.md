# Notes

## Open questions about the spec
None.

## Rules that must always hold
1. If I follow a plan, the first or a later one, I'm never stuck, and I meet every line that wasn't waived or reported as missed. That holds however long each unfinished task takes within its range, and however soon or late a waived task ends after it begins.
2. While I keep to a plan, and tasks keep to their ranges, asking again with the same waivers never brings a new note or a conflict.
3. No instruction depends on the length of a task that hasn't finished.
4. The range of an observed task is never narrowed to make a plan pass.
5. Every window and wait is in whole minutes, and is no tighter than it has to be.
6. I'm only given a conflict, or refused a task's waiver, if the lines that I'm shown really defeat every strategy, whatever order the names were declared in.
7. No line is dropped in silence. One that can't be understood is refused, and never skipped or guessed at. One that's set aside gets a note that says so.
8. A number with a leading zero is never read as minutes.
9. No two events have names that differ only in how their accents or glottal stops were typed.
10. What the log says is fact, even if it broke the plan. Every other event happens now or later, and a running task may end at any minute that's left in its range, including this one.
11. An event that a line, or a chain of lines that each order two events, puts at or after a running task's end is never ready before I've logged that end.

## Other rules
### Input
- There's no limit on a procedure's size.
- An event ends at most one observed task, and can't also be the end of a `choose`. A task may begin at the end of another, but tasks can't form a circle or end at the start.
- An observed task needs a longest time, and may take no time at all. Observed and chosen durations can't be negative.
- An empty range, or a gap from an event to itself, is a mistake in the file (exit 2) and not a conflict.
- A name can't have an invisible character, a curly quote, or a mark that doesn't follow a letter. A mark may follow the ʻokina (U+02BB) or ʼ (U+02BC), which are letters in Unicode, but not the apostrophe.
- Lines end with LF or CR LF. Any other line break inside a line (CR, VT, FF, U+0085, U+2028 or U+2029) is refused, since a comment could hide the statements after it.
- A log may have the end of a `choose` without its beginning. That line is then judged as a gap is.
- A waived line's number is written as a conflict quotes it, so `06` and `+6` are refused.
- Only the first mistake is reported, looking at the options, then the procedure, then the lines that `--waive` names, then the log. A task's end whose beginning is missing or later is reported at the end's line, and only if every line of the log could be read.

### Plans
- A plan lists events by their earliest minute, which needn't be the order on the day. It leaves out most instructions that others imply.
- Of events that always share a minute, one leads and the others are done "as soon as" it happens. An observed one leads, or else the first that was declared.
- A chain of lines that holds an event back may pass through a logged event. An event that's held for several ends gets a `not before` for each.
- An event that has to come at or before a waived task's beginning gets no instruction about that task's end.

### Notes, conflicts and refusals
- A line of the procedure or the log is quoted without its comment, and with one space between words.
- A line is only `Missed:` if it can't be met even with no other line to keep to, not even an `observe`. So a deadline that's only at risk isn't missed, and it's for staff to decide whether to waive it.
- A refusal's lines have none to spare if blanking any one would end it, as with a conflict. So it may quote an `observe` line, though waiving that wouldn't help. If it takes several waived tasks to defeat staff, it names the first.
