# Cleaned Up Too Soon

A library wraps a file in an object whose cleanup closes it. But a collector may find that wrapper
dead as soon as its raw handle has been taken, and close the file while the handle is in use.
`toosoon` finds those places in a small program, demonstrates each with one precisely timed
collection, and proposes keep-alive instructions.

Build it with `stet build -o tmp/toosoon`. Then:

    $ tmp/toosoon check examples/files.prog examples/files.inputs
    confirmed: line 5 uses data.txt after its cleanup
      the wrapper is opened on line 14, and its handle is taken on line 4
      it's last reachable on line 4 (step 12), and the use is step 13
      replay: --input 3 --collect-at 13
      fix: add `keep file` after line 5

    unconfirmed: the handle taken on line 9 may outlive file
      it's used at line 10, but no input made it fail

    with 1 keep-alive instruction added, every replay passes
    1 confirmed and 1 unconfirmed, in 4 runs

    $ tmp/toosoon replay examples/files.prog examples/files.inputs --input 3 --collect-at 13
    step 13: line 5 uses data.txt, which the collection at step 13 closed
    failed after 15 steps

    $ tmp/toosoon fix examples/files.prog examples/files.inputs > tmp/fixed.prog
    $ tmp/toosoon replay tmp/fixed.prog examples/files.inputs --input 3 --collect-at 13
    passed after 15 steps

`toosoon needs PROGRAM` lists where each variable is last needed. `check` and `replay` exit with 1 if
a run used a closed resource, and any command exits with 2 if it couldn't do its job, or left an
input out, even if it also confirmed a failure. Unconfirmed handles change neither the exit code nor
the number of runs.

An *unconfirmed* handle looks unprotected in the program's text, but no input made it fail. Either
none reaches it, or a caller or another object happens to keep its wrapper alive.

A handle with a confirmed failure is also listed as unconfirmed if `check` on the fixed program would
list it, as when it's used again on a path that no input takes. The line numbers are still those of
the program that you gave:

    unconfirmed: the handle taken on line 3 may outlive f
      it's used at line 9, which the fixes may not cover

## Marking a line as safe
Correct code can stay unconfirmed for ever, as when a stream that you keep holds the wrapper. Once
you've checked such a line by hand, say so in a comment, as examples/stream.prog does:

    func read s
      w = get s file
      h = handle w
      use h  # safe: the stream holds the file
      keep s
    end

`check` then leaves out each entry that would say that a handle is used, passed on, stored or returned
at that line, and says how many it left out:

    $ tmp/toosoon check examples/stream.prog
    0 confirmed and 0 unconfirmed (1 marked safe), in 1 run

A line is *marked safe* if its comment is exactly `safe`, or begins with `safe:`. The comment is all
that follows the first `#`, without the white space at its ends. So `#safe` is a mark, and `# Safe`,
`# not safe` and `# safe to call twice` aren't.

- A mark covers every handle on its line, and no other line. If a handle is also unprotected on a line
  with no mark, its entry names that line instead, and still counts as unconfirmed.
- A mark in a shared helper covers every caller, including those that are added later.
- On a line that no entry would name in that way, such as a `handle`, a `func` or a comment by itself,
  a mark does nothing.
- A failure that an input confirms is reported and fixed, even on a marked line.
- To `fix`, `replay`, `held` and `needs`, a mark is a comment like any other.

## Ties, and what stays open
The fix is a `keep` if, at the failing use, a variable in a call in progress holds the wrapper itself
or a tied handle to it. Otherwise it's a `tie`, as when a helper returns only a handle, or the wrapper
is only in another object's field. Each handle that's taken afterwards then keeps the wrapper alive,
for as long as it's reachable itself.

Only confirmed failures get fixes, and those are only known to be enough for the given inputs. A `pin`
is never proposed. `fix` prints the program with lines added, and never writes a file.

Either fix can hold more open than before, and the one that's proposed won't always hold the fewest.
Run `held` on the fixed program to see. Here a `pin` in place of the `tie` would also stop the failure,
but it leaks:

    $ tmp/toosoon fix examples/serve.prog examples/serve.inputs > tmp/tied.prog
    $ diff examples/serve.prog tmp/tied.prog
    4a5
    >   tie w

    $ tmp/toosoon held tmp/tied.prog examples/serve.inputs
    input 2: 1 held at step 4 (line 6)
      1 of sock, opened on line 4

    $ sed 's/tie w/pin w/' tmp/tied.prog > tmp/pinned.prog
    $ tmp/toosoon held tmp/pinned.prog examples/serve.inputs
    input 2: 5000 held at step 34997 (line 6)
      5000 of sock, opened on line 4

A resource is *held* at a step if, just before it, the resource has been opened, the program hasn't
closed it, and its wrapper is reachable. No collection could free it then. For each input, `held`
prints the most that are held at once and the first step with that many, or `none held`. Below that is
a line for each `open` with something held at that step, the largest count first, and then by line.
It exits with 0 even if a collection could break the program.

A `handle` is never unconfirmed if the record just before it ties or pins the same variable. For that
list, any other `tie` counts as a `keep`.

## Programs and inputs
A program has one record on each line, and `#` begins a comment. It starts in `main`. Below, A and B
are variables or whole numbers. Variables belong to their function. They and fields start at 0.

| Record | Meaning |
|-|-|
| `func NAME PARAMETER…` … `end` | A function |
| `call NAME A…`, `x = call NAME A…` | Call one |
| `return`, `return A` | Leave it. The result is 0 unless one is given |
| `label NAME`, `jump NAME`, `if A NAME` | Go to a label. `if` does so unless A is 0 |
| `x = copy A`, `x = input` | Copy a value, or read the input's next number |
| `x = add A B`, and `sub`, `less`, `equal` | Arithmetic on numbers. A comparison gives 1 or 0 |
| `o = new`, `x = get o FIELD`, `set o FIELD A` | Objects. A field keeps the object in it alive |
| `w = open NAME` | Make a wrapper: an object whose cleanup closes the resource NAME. No real file is opened |
| `h = handle w`, `use h` | Take and use its raw handle, which doesn't keep it alive unless it's tied |
| `close w` | Close the resource now |
| `keep x` | Keep x's object alive up to here |
| `pin x` | Keep it alive until the program ends |
| `tie w` | Mark the wrapper, so that every handle taken from it afterwards, anywhere, is *tied* |

A tied handle and its copies keep the wrapper alive just as the wrapper itself would in their place:
in a variable, in a field, or under `keep` or `pin`. In every other way it's a handle. The mark alone
keeps nothing alive. Like `keep`, a `tie` needs its variable up to its own line and never has a fault.
It marks nothing if the value isn't a wrapper.

Each line of the inputs file has the numbers for one run, and is known by its line number. With no
file, the program is run once, with no numbers. Numbers that a run leaves unread are ignored.

Every record that's run is a *step*, except `func`, `label`, `keep`, `pin` and `tie`, so a fix
doesn't change a replay's timing. `--collect-at N` collects just before step N, and can be repeated.
The replay that `check` gives for a failure collects once, just before that failure's own use, so that
failure is the first that it prints.

A run may take 10000000 steps, or N if `check`, `fix`, `replay` or `held` is given `--max-steps N`. A
run that needs another has a fault at that step's line. The replays in a report repeat the option
whenever it's given.

A *fault* is the program's own mistake, such as a value of the wrong kind, an input that runs out or
a run that's too long. It stops `replay`. In `check`, `fix` and `held`, an input with a fault is left
out whole. That includes any closed use before its fault, since that replay could never pass. Each such
fault goes to standard error, and the output is what the other inputs alone would give. The report's
last line counts the inputs that were left out, and one run for each. If every input has a fault,
nothing goes to standard output.

## How it works
An input is run at most three times, however long the program is:

1. The first run records when each object becomes unreachable (src/lifetimes.stet). If no handle is
   used after its wrapper's end, no collection can break this input. If it has a fault, the input is
   left out.
2. Otherwise the second collects just before those uses, unless the resource is closed already, and
   records the failures. For each, it looks for a variable that still holds the wrapper or a tied
   handle to it, and proposes a `keep`. If there's none, it proposes a `tie`.
3. The third repeats the first on the fixed program, to check that no collection can break it.

`held` makes only the first run, which gives the span of steps for which each resource is held
(src/held.stet). A million held at once take about half a second.

A program of 500,000 lines with 100,000 failures takes about half a second. A run's objects stay in
memory until it ends, at about 280 bytes each. A call in progress takes about 45 bytes for each of its
function's variables, so a function of 20 that calls itself at once takes 9 GB to reach the default
limit. Costs are quadratic when thousands of things are live across thousands of failures or branches:

| 20,000 of these, live at once | Across 20,000 of these | Cost |
|-|-|-|
| objects | failures | 1.5 seconds |
| handles in variables | branches | 30 seconds |
| variables | early returns | 0.5 seconds |

Only `check` pays for the handles. If there's a failure it searches the fixed program too, and takes
two or three times as long. What's live in the fixed program counts, and thousands of proposed keeps can
make thousands of variables live at once.

## What's proved, checked and tested
A variable is *needed* if some path leads to a read of it with
no assignment on the way (src/need.stet). A wrapper is *reachable* if a needed variable, in any call
in progress, or a pinned object holds it or leads to it through fields. A tied handle counts as its
wrapper in each of those places, and the mark that a `tie` leaves doesn't count.

**Proved,** for every program, input and choice of collections
- A collection cleans up no wrapper that's reachable, and every one that isn't. One that has been
  cleaned up never becomes reachable again (src/machine.stet).
- A `use` of a tied handle never finds that a collection has closed its resource.
- A `use` is recorded as a failure exactly when a collection has cleaned up its wrapper. Each
  confirmed problem holds such a record, which no other module can make.
- If a confirmed failure's input is replayed with one collection, just before its use, that use is
  the first to fail, at the same step, with a handle and a wrapper from the same lines (src/rules.stet).
- If any collections make an input with no fault use a closed resource, a failure is confirmed for
  that `use` and `handle`, whatever faults the other inputs have.
- The findings list a fault for each input that has one, in order, and for no other. No confirmed
  failure comes from such an input (src/investigate.stet).
- No run takes more steps than its limit (src/run.stet).
- Finding and fixing failures takes at most three runs for each input, and counts them correctly.
- On an input with no fault, `held` finds exactly the resources that a collection just before its
  step would leave open. No step has more, and no earlier one has as many. If it finds none, no step
  has any. That takes one run (src/held.stet).
- No unconfirmed entry says that a handle is used, passed on, stored or returned at a marked line (src/unconfirmed.stet). Which lines count as marked is only tested.

**Checked on every call**
- Before anything is printed, each failing input is run on the fixed text, and the command panics
  if a collection could still break it. It's proved that this one run is enough: on each
  failure's input, the fixed text then reaches that failure's step and passes, whichever collections
  are made. That the proposed fixes always pass this check is only tested, and so is that they break
  no input that passed before.
- The parsed program has the shape that the proofs rely on, such as a `func` record at the start of
  each function.

**Where the proofs stop**
- They begin at a parsed program and inputs that have different line numbers, and end at the
  findings. Parsing, the command line, the report's words and the exit codes are only tested.
- They take a run's steps as this interpreter carries them out. That each record does what the table
  above says, as in arithmetic, branches, fields, `pin`, which handles a `tie` makes tied, and faults,
  is only tested. So is that a run may use the whole of its limit, and the line and words of each fault.
- The line of `held`'s step, its totals for each `open` and their order are only tested.
- That a faulty input leaves the rest of the report and the fixes unchanged is only tested.
- They're about calls that return, and don't rule out a panic.
- A replay is proved to show a failure only when it has one collection, just before the use. That it
  makes earlier or several collections as asked is only tested.
- Which handles are listed as unconfirmed is only tested. So "0 unconfirmed" isn't a proof that
  other inputs are safe.
- Which fix is chosen, and that `fix` only adds lines, are only tested.
- The last step at which a wrapper is reachable is proved to be worked out exactly. That the report
  gives that step, and the right line for it, is only tested.
- That a `# safe` hides no other line and changes no run is only tested, and so is the count
  of entries that it leaves out.

**Tested,** on random programs, against a plain interpreter that can collect before every step. They
have every kind of record, fields on wrappers, comments and blank lines, and some have faults.
- A replay has the same steps and closed uses, or the same fault, and meets a limit at the same line.
- `needs` lists the same places, and each object is last reachable at the same step and line.
- The confirmed failures are exactly the ones that some collection can cause on the given inputs.
- Each one's replay shows it, and the fixed program passes wherever collections fall.
- A `keep` names a variable that holds the failing wrapper or a tied handle to it. A handle
  gets a `tie` exactly if there's no such variable at one of its failing uses.
- The most held, and its step, line and resources, are what collecting before every step shows.
- The search of the program's text suspects every handle that fails.

**Tested,** on random programs, through the command itself
- Each replay in a report begins with its failure's step, line and resource, and passes on the
  program that `fix` prints.
- A report's steps, its resources, its lines for the `open`, `handle` and `use`, and its exit code
  agree with the plain interpreter.
- Following a report's advice by hand gives the program that `fix` prints.
- Each faulty input is told as the plain interpreter has it, and the output is what the other inputs
  give alone.
- A report lists every handle that checking the fixed program does, with or without lines marked safe. It lists a confirmed one only then, at the same place.
- Marking lines safe changes only the entries that named them, and the last line's counts of entries.
  The failures, fixes, runs and exit code stay the same, as do `replay`, `held` and `needs`.
- `held` prints what the plain interpreter finds, and tells the same faults as `check`.

**Tested** in other ways
- On random programs with lines marked safe, a handle's entry is left out only if every line where
  it's unprotected is marked.
- On random programs, taking out any one `end` is reported as just that, with a line.
- The shortcuts that a long search for unprotected handles takes don't change which are listed, or, in a
  program with no loops, the lines that are named.
- Long programs of the shapes in test/long_random_shapes.py and test/long_time_and_memory.py are checked in seconds, and those in
  test/long_time_and_memory.py in memory that's in proportion to their length. Some other shapes take minutes: a busy
  loop that jumps over thousands of variables, millions of calls of a function that has thousands, and a
  long loop with hundreds of open files whose handles may outlive them.
- `held` counts a million resources that are pinned, in a list of tied handles, or in calls in
  progress (test/long_held.py).
