# Notes

## Rules that must always hold
1. A problem is called confirmed only when a recorded run uses a closed resource. The replay that's
   given for it has one collection, just before that failure's own use, even if an earlier one would
   do. The first line it prints names that failure's step, line and resource.
2. A wrapper that's still reachable, even only through another live object or a tied handle, is never
   cleaned up. A tie keeps nothing open once no tied handle is reachable.
3. With the proposed keep-alive instructions added, every confirmed failure's replay passes.
4. If a collection at any moment could make one of my inputs use a closed resource, I'm told. An input
   that has a fault is left out instead. I'm told of every such fault, and it never changes what's
   found on another input.
5. A longer program, or one with more failures, doesn't take more reruns.
6. No run takes more steps than the limit.
7. Checking the fixed program, on the same inputs, lists no handle as unconfirmed that the first
   report didn't.
8. `held` counts exactly the resources that a collection just before that step would leave open, and
   no step of the run has more.
9. A line that I've marked safe raises no more false alarms. The mark never changes how a program
   runs, or the number of runs.
10. A proposed `keep` names only the failing wrapper or a tied handle to it.
11. A program whose only mistake is a missing `end` is told so, at the line of the next `func`. If no
    `end` follows at all, it's told at the function's own first line.

## Other rules
Reading a program
- A variable that nothing in its function assigns is a mistake, and so is an inputs file that has no
  inputs. That file's blank lines and comments are skipped.
- The white space around a comment is what can separate a record's words: spaces, tabs, carriage
  returns and form feeds. So `safe` with a no-break space beside it isn't a mark.

Runs and faults
- A run carries on after it uses a closed resource, and a `use` gives no value, so a collection never
  changes which steps are taken.
- A use after the program's own `close` is a fault, and not a confirmed failure. The collector didn't
  cause it, and no keep-alive would fix it.
- The step that's past the limit isn't carried out, so the limit is its fault even if it has another.
- The faults of the inputs that are left out are told in the order of the inputs, before the output.
  Their count has commas from 1,000 up, as the count of runs does.

Reports
- A failure is reported once for each `use`, `handle` and fix, on the first input that shows it. If
  several resources share all three, only the first is named.
- An unconfirmed entry may name any line where its handle is unprotected, and names an unmarked one if
  there is one. For a handle that also has a confirmed failure, it's the line that `check` on the fixed
  program would name.
- `replay` lists only the first closed use for each `use` and `handle`, and refuses a step that the
  run never reaches.
- A resource is still held at the step that first closes it, and isn't yet at the step that opens it.
  `held` gives two `open` records a line each, even if they have the same name.

Fixes
- A `keep` names the wrapper itself if it can, in the innermost call that holds it, and failing that a
  tied handle. It's left out if its `handle` gets a tie, or if straight code leads to a later keep of
  the same value. The fixes aren't always the fewest possible.
- A `tie` in a shared helper marks every caller's wrapper, so handles that are taken from those later
  are tied too.
