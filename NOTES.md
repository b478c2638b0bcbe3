# Notes

## Open questions about the spec
- **Can staff react within the same minute?** The spec doesn't say. We assume that they can: once they see an observed task end at minute 40, they may act at minute 40. Where a reaction takes time, the procedure has to say so with a gap.
- **Are there clock times?** The spec speaks only of whole minutes, so every time is a count of minutes from the procedure's start.

## Rules that must always hold
1. If I follow a printed plan, I meet every gap and deadline, however long the observed tasks take, and its instructions never leave me stuck.
2. No instruction depends on the length of a task that hasn't finished.
3. The range of an observed task is never narrowed to make a plan pass.
4. I'm only told that a procedure can't be done if the lines that I'm shown really defeat every strategy.
5. Every window and wait is in whole minutes, and is no tighter than it has to be.
6. A line that the checker can't understand is refused, and never skipped or guessed at.
