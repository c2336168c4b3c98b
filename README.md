# Cleaned Up Too Soon

Libraries often wrap a file in an object whose cleanup closes it. A garbage collector may find that
wrapper dead as soon as its raw handle has been taken, and close the file while the handle is still in
use. The bug is hard to catch, because the collection has to come at just the wrong moment.

`toosoon` is a command that finds these bugs in programs that are written in a small assembly language.
It demonstrates each bug with one precisely timed collection, and proposes an instruction that fixes it.

## A first example
Build the command with `stet build -o tmp/toosoon`, and run the examples from this folder. This program
opens a file, takes its handle and uses it. Nothing needs `file` after line 3, so a collector is free to
clean it up before line 4.

    $ cat examples/first.prog
    func main
      file = open data.txt
      fd = handle file
      use fd
    end

`check` is the main job. It finds the failure, and says how to see it and how to fix it.

    $ tmp/toosoon check examples/first.prog
    confirmed: line 4 uses data.txt after its cleanup
      the wrapper is opened on line 2, and its handle is taken on line 3
      it's last reachable on line 3 (step 2), and the use is step 3
      replay: --input 1 --collect-at 3
      fix: add `keep file` after line 4

    with 1 keep-alive instruction added, every replay passes
    1 confirmed and 0 unconfirmed, in 3 runs

`replay` runs the program with the collection that the report gives.

    $ tmp/toosoon replay examples/first.prog --input 1 --collect-at 3
    step 3: line 4 uses data.txt, which the collection at step 3 closed
    failed after 4 steps

`fix` prints the program with the proposed lines added, and the same replay then passes.

    $ tmp/toosoon fix examples/first.prog > tmp/fixed.prog
    $ cat tmp/fixed.prog
    func main
      file = open data.txt
      fd = handle file
      use fd
      keep file
    end

    $ tmp/toosoon replay tmp/fixed.prog --input 1 --collect-at 3
    passed after 4 steps

## The language
A program has one record on each line, and `#` begins a comment. It starts in `main`. Below, A and B
are variables or whole numbers. Variables belong to their function. They and fields start at 0.

| Record | Meaning |
|-|-|
| `func NAME PARAMETER…` … `end` | A function |
| `call NAME A…`, `x = call NAME A…` | Call one |
| `return`, `return A` | Leave it. The result is 0 unless one is given |
| `label NAME`, `jump NAME`, `if A NAME` | Go to a label. `if` does so unless A is 0 |
| `x = copy A`, `x = input` | Copy a value, or read the input's next number |
| `x = add A B`, and `sub`, `less`, `equal` | Arithmetic on numbers. A comparison gives 1 or 0 |
| `o = new`, `x = get o FIELD`, `set o FIELD A` | Objects. A field keeps the object in it alive |
| `w = open NAME` | Make a wrapper: an object whose cleanup closes the resource NAME. No real file is opened |
| `h = handle w`, `use h` | Take and use its raw handle, which doesn't keep it alive unless it's tied |
| `close w` | Close the resource now |
| `keep x` | Keep x's object alive up to here |
| `pin x` | Keep it alive until the program ends |
| `tie w` | Make every handle that's taken from the wrapper afterwards, anywhere, a *tied* handle |

A variable is *needed* if some path leads to a read of it, with no assignment on the way. A wrapper is
*reachable* if a needed variable in any call in progress, or a pinned object, holds it or leads to it
through fields. A collection cleans up every wrapper that isn't reachable.

A tied handle and its copies keep the wrapper alive just as the wrapper itself would in their place:
in a variable, in a field, or under `keep` or `pin`. In every other way it's a handle. A `tie` alone
keeps nothing alive. Like `keep`, it needs its variable up to its own line, and it does nothing more if
the value isn't a wrapper.

Every record that's run is a *step*, except `func`, `label`, `keep`, `pin` and `tie`. So a fix doesn't
change a replay's timing.

## The commands
| Command | What it does |
|-|-|
| `check PROGRAM [INPUTS]` | It reports the failures, with a replay and a fix for each. |
| `fix PROGRAM [INPUTS]` | It prints the program with the fixes added. It only adds lines, and never writes a file. |
| `replay PROGRAM [INPUTS]` | It runs the first input, or the one that `--input LINE` names. `--collect-at N` collects just before step N, and can be repeated. |
| `held PROGRAM [INPUTS]` | It shows the most resources that each input holds open at once. |
| `needs PROGRAM` | It lists where each variable is last needed. |

Each line of the inputs file has the numbers for one run, and is known by its line number. Numbers that
a run leaves unread are ignored. With no file, the program is run once, with no numbers.

A *fault* is the program's own mistake, such as a value of the wrong kind, an input that runs out or a
run that's too long. It stops `replay`. In `check`, `fix` and `held`, an input with a fault is left out
whole. That includes any use of a closed resource before its fault, since that replay could never pass.
Each fault goes to standard error, and the output is what the other inputs alone would give. The
report's last line counts the inputs that were left out, and one run for each. If every input has a
fault, nothing goes to standard output.

Any command exits with 2 if it couldn't do its job, or left an input out. Otherwise `check` and `replay`
exit with 1 if a run used a closed resource, and everything else exits with 0.

## Confirmed and unconfirmed problems
A failure is *confirmed* when a run really uses a closed resource. `check` also reads the program's
text, and lists a handle as *unconfirmed* if it looks unprotected there but no input made it fail.
Either no input reaches it, or a caller or another object happens to keep its wrapper alive. This
program has one of each.

    $ cat examples/files.prog
    # A small file library. Its wrappers close their descriptors when they're collected.

    func read file
      fd = handle file
      use fd
    end

    func write file
      fd = handle file
      use fd
    end

    func main
      data = open data.txt
      log = open log.txt
      logger = new
      set logger output log
      call write log  # The logger holds this wrapper.
      keep logger
      wanted = input
      if wanted reading
      return
      label reading
      call read data  # Nothing holds this one.
    end

    $ cat examples/files.inputs
    # Whether to read the file.
    0
    1

    $ tmp/toosoon check examples/files.prog examples/files.inputs
    confirmed: line 5 uses data.txt after its cleanup
      the wrapper is opened on line 14, and its handle is taken on line 4
      it's last reachable on line 4 (step 12), and the use is step 13
      replay: --input 3 --collect-at 13
      fix: add `keep file` after line 5

    unconfirmed: the handle taken on line 9 may outlive file
      it's used at line 10, but no input made it fail

    with 1 keep-alive instruction added, every replay passes
    1 confirmed and 1 unconfirmed, in 4 runs

Unconfirmed handles get no fixes, and change neither the exit code nor the number of runs. A `handle` is
never unconfirmed if the record just before it ties or pins the same variable. For this list, any other
`tie` counts as a `keep`.

A handle with a confirmed failure is also listed as unconfirmed if `check` on the fixed program would
list it, as when it's used again on a path that no input takes. Its entry then ends with "which the
fixes may not cover", and its line numbers are still those of the program that you gave.

## Marking a line as safe
Correct code can stay unconfirmed for ever, as when a stream that you keep holds the wrapper. Once
you've checked such a line by hand, say so in a comment. `check` then leaves out each entry that would
say that a handle is used, passed on, stored or returned at that line, and says how many it left out.

    $ cat examples/stream.prog
    func read s
      w = get s file
      h = handle w
      use h  # safe: the stream holds the file
      keep s
    end

    func main
      w = open data.txt
      s = new
      set s file w
      call read s
    end

    $ tmp/toosoon check examples/stream.prog
    0 confirmed and 0 unconfirmed (1 marked safe), in 1 run

A line is *marked safe* if its comment is exactly `safe`, or begins with `safe:`. The comment is all
that follows the first `#`, without the white space at its ends. So `#safe` is a mark, and `# Safe`,
`# not safe` and `# safe to call twice` aren't.

- A mark covers every handle on its line, and no other line. If a handle is also unprotected on a line
  with no mark, its entry names that line instead, and still counts as unconfirmed.
- A mark in a shared helper covers every caller, including callers that are added later. If a new one
  doesn't keep the wrapper alive, you're only told when an input makes it fail.
- On a line that no entry would name, such as a `handle`, a `func` or a comment by itself, a mark does
  nothing.
- A failure that an input confirms is reported and fixed, even on a marked line.
- To `fix`, `replay`, `held` and `needs`, a mark is a comment like any other.

## Fixes, and what they hold open
The fix is a `keep` if, at the failing use, a variable in a call in progress holds the wrapper itself
or a tied handle to it. Otherwise it's a `tie` before the `handle`, as when a helper returns only a
handle, or the wrapper is only in another object's field. A `pin` is never proposed. The fixes are only
known to be enough for the inputs that you gave.

Either fix can hold more open than before, and the one that's proposed won't always hold the fewest.
Run `held` on the fixed program to see. This server's input asks for 5,000 sockets. Its fix is a `tie`,
which holds one at a time. A `pin` in the same place would also stop the failure, but it leaks them all.

    $ tmp/toosoon fix examples/serve.prog examples/serve.inputs > tmp/tied.prog
    $ cat tmp/tied.prog
    # A server that uses one socket at a time. Its helper returns a handle, and forgets the wrapper.

    func connect
      w = open sock
      tie w
      h = handle w
      return h
    end

    func main
      n = input
      label next
      h = call connect
      use h
      n = sub n 1
      if n next
    end

    $ tmp/toosoon held tmp/tied.prog examples/serve.inputs
    input 2: 1 held at step 4 (line 6)
      1 of sock, opened on line 4

    $ sed 's/tie w/pin w/' tmp/tied.prog > tmp/pinned.prog
    $ tmp/toosoon held tmp/pinned.prog examples/serve.inputs
    input 2: 5000 held at step 34997 (line 6)
      5000 of sock, opened on line 4

A resource is *held* at a step if, just before it, the resource has been opened, the program hasn't
closed it, and its wrapper is reachable. No collection could free it then. For each input, `held`
prints the most that are held at once and the first step with that many, or `none held`. Below that is
a line for each `open` with something held at that step, the largest count first, and then by line.

## What's proved, and what's only tested
**These are proved,** for every program, input and choice of collections.
- A collection cleans up every wrapper that's unreachable, and no other. One that has been cleaned up
  never becomes reachable again, and a tied handle never finds that a collection has closed its resource.
- Every confirmed failure is real. If its input is replayed with one collection, just before its use,
  that use is the first to fail, at the same step, with a handle and a wrapper from the same lines.
- No failure on your inputs is missed. If any collections make an input with no fault use a closed
  resource, a failure is confirmed for that `use` and `handle`, whatever faults the other inputs have.
- A fault is listed for each input that has one, in order, and for no other. No confirmed failure comes
  from such an input.
- No run takes more steps than its limit. Finding and fixing the failures takes at most three runs for
  each input, and they're counted correctly.
- On an input with no fault, `held` finds in one run exactly the resources that a collection just before
  its step would leave open. No step has more, and no earlier one has as many. If it finds none, no step
  has any.
- No unconfirmed entry says that a handle is used, passed on, stored or returned at a marked line.

**That the fixes work is checked on every call.** Before anything is printed, each failing input is run
on the fixed program, and the command panics if a collection could still break it. It's proved that this
one run is enough: the fixed program then reaches each failure's step and passes, whichever collections
are made. Every call also checks that the parsed program has the shape that the proofs rely on.

The proofs begin at a parsed program and end at the findings, and they don't rule out a panic.
**These are only tested.**
- Reading the files and the command line is only tested, including which lines are marked and how a
  missing `end` is reported. So are the exit codes, the words, lines and steps that are printed, and
  `held`'s totals for each `open`.
- That each record does what the table above says is only tested, and so are the faults, and that a run
  may use the whole of its limit. The proofs take a run's steps as this interpreter carries them out.
- Which handles are listed as unconfirmed is only tested, so "0 unconfirmed" isn't a proof that other
  inputs are safe. The tests also show that checking the fixed program lists no new ones.
- Which fix is chosen is only tested. So is that the fixes always pass their check, only add lines, and
  break no input that passed before.
- That a faulty input leaves the rest of the report and the fixes unchanged is only tested.
- That a mark hides no other line and changes no run is only tested, and so is the count of marked entries.
- That `replay` makes earlier or several collections as asked is only tested.

Many of the tests draw random programs, with every kind of record, and compare the answers with those of
a slow, plain interpreter that can collect before every step. Others follow a report's replays and
advice as a user would.

## Limits
A run may take 10,000,000 steps, or N if `check`, `fix`, `replay` or `held` is given `--max-steps N`. A
run that needs another has a fault at that step's line. Whenever the option is given, the replays in a
report repeat it.

Memory has no limit. A run's objects stay in memory until it ends, at about 280 bytes each. A call in
progress takes about 45 bytes for each of its function's variables, so a function of 20 that calls
itself at once takes 9 GB to reach the default limit on steps.

Most long programs are quick. Checking 500,000 lines with 100,000 failures takes about half a second,
and so does counting a million held resources. These shapes are still slow:

| Shape | Time |
|-|-|
| A loop of three million rounds skips code that has 20,000 variables. | about a minute |
| A function that has 20,000 variables is called two million times, and returns at once. | about a minute |
| A loop has 20,000 branches, and hundreds of open files whose handles may outlive them. | minutes |
| 20,000 handles are needed at once, across 20,000 branches. | 30 seconds |
| 80,000 variables are needed at once, across 80,000 early returns. | 15 seconds |
| 20,000 objects are reachable at once, across 20,000 failures. | 1.5 seconds |

The last three take four times as long at twice the size. Only `check` pays for the handles. If there's
a failure it searches the fixed program too, and takes two or three times as long. What the fixed
program needs counts too, and thousands of proposed keeps can make it need thousands of variables at once.

## Working on it
src/investigate.stet is the place to start reading. It runs an input at most three times:

1. The first run records when each object becomes unreachable (src/lifetimes.stet). If no handle is
   used after its wrapper's end, no collection can break this input. `held` makes only this run.
2. Otherwise the second collects just before those uses, records the failures and chooses their fixes.
3. The third repeats the first on the fixed program, to check that no collection can break it.

src/suspects.stet finds the unconfirmed handles. NOTES.md has the rules that must always hold, and
src/rules.stet says where the proved ones are claimed.

Run `stet prove --thorough` and `stet test --thorough --scripts` before you commit. A module's tests are
beside it, and the whole command's are in src/command/, by subject. The scripts in test/ run the built
command on this page's examples and on long programs. test/harness.py says where a new long case belongs.
