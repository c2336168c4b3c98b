# Notes

## Open questions
- Does it matter which line an unconfirmed entry names, if its handle can reach a loop and is
  unprotected on several? That depends on what the search remembers of other handles. A search that's
  long enough to forget a million trails now remembers more, so it may name another of those lines than
  earlier versions did. Which handles are listed is the same. Naming the same line would take minutes.

## Rules that must always hold
1. A problem is called confirmed only when a recorded run uses a closed resource.
2. A wrapper that's still reachable, even only through another live object, is never cleaned up.
3. With the proposed keep-alive instructions added, every confirmed failure's replay passes.
4. If a collection at any moment could make one of my inputs use a closed resource, I'm told. If
   that input has a fault, I'm told of the fault instead.
5. The replay that's given for a failure has one collection, just before that failure's own use, even
   if an earlier one would do. The first line it prints names that failure's step, line and resource.
6. A longer program, or one with more failures, doesn't take more reruns.
7. No run takes more steps than the limit.
8. A fault on one input never changes what's found on another, and I'm told of every input that's
   left out.
9. Checking the fixed program, on the same inputs, lists no handle as unconfirmed that the first
   report didn't.
10. No collection closes a resource while a tied handle to it is reachable, and a tie keeps nothing
    open once none is.
11. `held` counts exactly the resources that a collection just before that step would leave open, and
    no step of the run has more.
12. A line that I've marked safe raises no more false alarms.
13. Marking a line safe never changes how a program runs, or the number of runs.
14. A proposed `keep` names only the failing wrapper or a tied handle to it.
15. A program whose only mistake is a missing `end` is told so, with a line.

## Other rules
- An instruction record is one line of text in the small assembly language that README.md describes.
- A `keep` is proposed only if, at the failing use, a variable in a call in progress holds the wrapper
  itself or a tied handle to it. Otherwise the fix is a `tie` before the `handle`, even if a variable
  holds another object that leads to the wrapper. A `pin` is never proposed. In a shared helper, the
  tie marks every caller's wrapper, so handles that are taken from those later are tied too.
- A use after the program's own `close` is a fault in the program, with exit code 2, and not a
  confirmed failure. The collector didn't cause it, and no keep-alive would mend it.
- The faults of the inputs that are left out are told in the order of the inputs, before the output.
  The exit code is then 2, even if a failure is confirmed. Their count has commas from 1,000 up, as
  the count of runs does.
- The step that's past the limit isn't carried out, so the limit is its fault even if it has another.
- A report's `replay:` lines repeat `--max-steps` whenever it's given, even with the default's value.
- A run carries on after it uses a closed resource, and a `use` gives no value, so a collection never
  changes which steps are taken.
- A failure is reported once for each `use`, `handle` and fix, on the first input that shows it. If
  several resources share all three, only the first is named.
- A `keep` names the wrapper itself if it can, in the innermost call that holds it. Failing that it
  names a tied handle to it.
- A keep is left out if its `handle` gets a tie, or if straight code leads to a later keep of the same
  value. The fixes aren't always the fewest possible.
- Only confirmed failures get fixes, and those are only known to be enough for the given inputs.
- A confirmed `handle` that's also listed as unconfirmed names the place that `check` on the fixed
  program would. Unconfirmed suspects don't change the fixes, the exit code or the number of runs.
- A confirmed failure isn't a false alarm, so it's reported and fixed even on a marked line (rule 4).
- A handle that's also unprotected on an unmarked line is listed for that line. It counts as
  unconfirmed, and not as marked safe.
- A mark in a shared helper covers every caller.
- Numbers that a run leaves unread are ignored.
- The white space around a comment is what can separate a record's words: spaces, tabs, carriage
  returns and form feeds. So `safe` with a no-break space beside it isn't a mark.
- A resource is still held at the step that first closes it, and isn't yet at the step that opens it.
  `held` gives two `open` records a line each, even if they have the same name.
- `fix` prints the program, and never writes a file. It only adds lines.
- `replay` lists only the first closed use for each `use` and `handle`, and refuses a step that the
  run never reaches.
- A missing `end` is reported at the line of the next `func`. If no `end` follows at all, it's reported
  at the function's own first line.
- A variable that nothing in its function assigns is a mistake, and so is an inputs file that has no
  inputs. Its blank lines and comments are skipped.
