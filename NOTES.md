# Notes

## Open questions
SPEC.md doesn't settle these. Each says what the program does today.
1. Should a run have a limit on its steps? It has none, so an endless loop hangs the command, and an
   endless recursion takes about 700 MB more each second. A limit would also refuse some long runs.
2. Should failures be reported beside a fault? One fault on any input stops the command, and hides
   even a closed use that came before it. The alternative is to report both, and still exit with 2.
3. Should a `handle` with a confirmed failure also be listed for the paths that no input took? It
   isn't, so `check` can say "0 unconfirmed", and then list that handle once the program is fixed.
4. Should every resource be named when several fail at the same `use` and `handle` and share a fix?
   Only the first is. The fix mends them all.
5. Is a `pin` in a shared helper acceptable? If one caller needs it, it keeps every caller's resource
   open until the program ends. The alternative is to pin in that caller, where one can be found.

## Rules that must always hold
1. A problem is called confirmed only when a recorded run uses a closed resource.
2. A wrapper that's still reachable, even only through another live object, is never cleaned up.
3. With the proposed keep-alive instructions added, every confirmed failure's replay passes.
4. If a collection at any moment could make one of my inputs use a closed resource, I'm told.
5. The replay that's given for a failure has one collection, just before that failure's own use, even
   if an earlier one would do. The first line it prints names that failure's step, line and resource.
6. A longer program, or one with more failures, doesn't take more reruns.

## Other rules
- An instruction record is one line of text in the small assembly language that README.md describes.
- Where no variable leads to the wrapper any more, as when a function returns a handle and forgets
  its wrapper, the fix is a `pin`, which keeps it until the program ends.
- A use after the program's own `close` is a fault in the program, with exit code 2, and not a
  confirmed failure. The collector didn't cause it, and no keep-alive would mend it.
- A fault in the program, such as a value of the wrong kind, an overflow or an input that runs out,
  stops the whole command with exit code 2. Nothing is reported for the other inputs.
- There's no limit on a run's length, so a program that never ends keeps the command running.
- A run carries on after it uses a closed resource, and a `use` gives no value, so a collection never
  changes which steps are taken.
- A failure is reported once for each `use`, `handle` and fix, on the first input that shows it.
- A `keep` names the wrapper itself if it can, in the innermost call that holds it, and otherwise an
  object that leads to it. That's the nearest within a search of 64 links, or else the one that stays
  in a variable longest.
- A keep is left out if its `handle` gets a pin, or if straight code leads to a later keep of the same
  value. The fixes aren't always the fewest possible.
- Only confirmed failures get fixes, and those are only known to be enough for the given inputs.
- A `handle` that has a confirmed failure isn't also listed as unconfirmed. Unconfirmed suspects don't
  change the exit code.
- `fix` prints the program, and never writes a file. It only adds lines.
- `replay` lists only the first closed use for each `use` and `handle`, and refuses a step that the
  run never reaches.
- A variable that nothing in its function assigns is a mistake, and so is an inputs file that has no
  inputs. Its blank lines and comments are skipped.
