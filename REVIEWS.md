# Reviews

## 2027-01-09, at 7a0b6a4
I found no wrong answer, panic or lost data. I found four kinds of long program that take minutes
where a second would do.

**What I tried**
- 16,000 random programs with calls, loops, fields, ties, pins, closes, marks and faulty inputs, against
  an interpreter and a search for unprotected handles that I wrote separately. The failures, unconfirmed
  entries, counts of marks, exit codes, replays, fixed programs and `held` all agreed, and rule 9 held.
- Byte order marks, CRLF, a missing last newline, text that isn't UTF-8, control characters, keywords as
  names, odd numbers, and comments that look like marks or records.
- The edges of `--max-steps` and `--collect-at`, a link, a full disk, and `fix` piped into `check`.
- Long programs, of up to 1.4 million lines, and long runs.

### Bugs
Each input is what the Python prints, given to `toosoon check` with no inputs file. The reports are
right, and the time is the bug. Each should take about a second, as its near twin does. README.md
warns of quadratic time only "when thousands of things are live", and these never have more than about
25. Times are from a machine of four cores, with up to three of these running at once.

**1. Marking lines safe turns 0.2 seconds into 5 minutes.** A stream holds the file, and its handle is
copied into 20 variables. There are 80,000 lines.

    n, k = 10000, 20
    print("func main\ns = new\nf = open a\nset s file f\nh = handle f")
    for i in range(n):
        print(f"if 0 a{i}\nw{i} = get s file\nh = handle w{i}\nlabel a{i}\nuse h # safe")
        print(f"if 0 b{i}\ng{i % k} = copy h\nlabel b{i}")
    for j in range(k): print(f"use g{j} # safe")
    print("keep s\nend")

It took 303 seconds, and 59 with `n = 5000`. Without the comments it takes 0.2, and with `k = 10`, 0.3.

**2. A correct program with 20 open files takes a minute and a half.** It has no marks, and picks one of
the files at each branch. There are 100,000 lines.

    n, k = 20000, 20
    print("func main")
    for j in range(k): print(f"f{j} = open a{j}")
    print("h = handle f0")
    for i in range(n): print(f"if 0 a{i}\nt{i} = handle f{i % k}\nh = copy t{i}\nlabel a{i}\nuse h")
    for j in range(k): print(f"keep f{j}")
    print("end")

It took 90 seconds, and 45 with `k = 12`. With `k = 8` it takes 0.4, and with one `t` for all the
temporaries, 0.6.

**3. A loop is slowed by code that it skips.** At most two variables are live, and the run is within the
default limit.

    print("func main\nn = copy 3000000\nlabel top\nif 1 next")
    for i in range(20000): print(f"w{i} = open a\nif n next\nclose w{i}")
    print("label next\nn = sub n 1\nif n top\nend")

It took 103 seconds. With one `w` for all the wrappers, the same steps take 0.5.

**4. So is each call of a long function that returns at once.** README.md gives the memory that a call's
variables take, but no time.

    print("func main\nn = copy 1900000\nlabel top\ncall op 0\nn = sub n 1\nif n top\nend")
    print("func op rare\nif rare slow\nreturn\nlabel slow")
    for i in range(20000): print(f"x{i} = add rare {i}")
    print("end")

It took 84 seconds, and `held` took 73. With one `x` for all the results, the same steps take 0.4.

### For the owner to decide
1. **Should a mark in a shared helper cover callers that are added later?** It does, as the ticket asks.
   I marked a helper's `return h  # safe: callers keep w`, and added a caller that doesn't keep it, on a
   path that no input takes. `check` says `0 confirmed and 0 unconfirmed (1 marked safe)`, just as it would
   without that caller, though an input that takes the path does fail. README.md doesn't warn of this.
2. **Should marking the line that an entry names always remove the entry?** This is the open question in
   NOTES.md. With `use h # safe` and then a plain `use h`, the entry moves to the second line and isn't
   counted as marked safe. That hides nothing, so I'd keep it.

I left out the gaps that earlier tickets accepted: no limit on memory, the quadratic costs in README.md's
table, one resource named for each failure, and a closed use that's left out with its faulty input.

## 2027-01-09, a second look, at 3bd8376
The code is the same as above. I found no wrong report, panic or lost data. I found two programs that
are cheap to run but very costly to check, and one false error message.

**What I tried,** where the last review didn't
- What the fixed program costs to check, and what it holds open.
- 2,000 larger random programs, with up to 150 variables in a function and chains of 62 to 70 objects.
  The counts didn't depend on the order of functions or inputs, on repeated inputs, or on an unused
  function. Fixing twice added nothing, sampled replays failed and then passed, and rule 9 held. Each
  handle that failed on fresh inputs, once fixed, had been listed as unconfirmed.
- 200,000 inputs to a program of 100,000 functions, 50,000 collections in one replay, 50,000 arguments,
  200,000 fields, a chain of 100,000 calls, and code laid out backward.
- A program cut short at every byte, or given twice over, swapped files, odd file names, slow pipes in
  and out, a closed or full standard error, and interrupts.

### Bugs
In the first two, the input is what the Python prints, given to `toosoon check` with no inputs file. The
counts of failures are right, and the cost is the bug. The *twin* has one `w` in place of all the `w{i}`.

**1. Polling a list of handles takes three minutes.** The program opens 20,000 sockets, lists their
handles, and uses each 100 times. It's within the default limit, and `held` runs it in 0.3 seconds.

    print("func main")
    for i in range(20000):
        print(f"w{i} = open sock\nh = handle w{i}\nc = new\nset c fd h\nset c next list\nlist = copy c")
    print("r = copy 100\nlabel round\np = copy list\nlabel poll\nh = get p fd\nuse h")
    print("p = get p next\nif p poll\nr = sub r 1\nif r round\nend")

It should take a second or two: README.md gives 1.5 for 20,000 objects across 20,000 failures, and the
twin takes 0.9. It took 190 seconds. With 1,000 sockets and 2,000 rounds, in only 6,000 lines, it took 10.

**2. A program with four variables live takes 14 GB.** Each block may open a file, uses the latest
handle, and may return. There are 240,000 lines.

    print("func main\nc = copy 0\nok = copy 1")
    for i in range(30000):
        print(f"if c a{i}\nw{i} = open a\nh = handle w{i}\nlabel a{i}\nuse h\nif ok b{i}\nreturn\nlabel b{i}")
    print("end")

It should cost about what the twin does, 0.4 seconds and 90 MB. README.md warns of gigabytes only when
thousands of variables are live, and `held` needs just 50 MB here. `check` took 22 seconds and 13.8 GB,
and `fix` 10.4 GB. With 10,000 blocks `check` took 1.6 GB and with 20,000 it took 6.2, so 40,000 would
need about 25, which I didn't try.

**3. A forgotten `end` is reported as a missing function.** Delete the `end` of `write` from
examples/files.prog, and check it. The answer should be "expected `end` before the next function" at
line 12, as it is at line 7 if `read` loses its `end`. It says `there's no function called main`, with
no line, though `func main` is there. Likewise, if `main` loses its `end` and calls the `f` that follows
it, the answer is `there's no function called f`. The exit code is rightly 2.

### For the owner to decide
1. **Should a `tie` be proposed where a `keep` would leak?** You asked for a `keep` whenever a variable
   leads to the wrapper, and also for a fix that doesn't leak. Here the two conflict. This server makes a
   list of jobs, and then serves them with one socket at a time (`;` stands for a new line):

       func connect job; w = open sock; set job sock w; h = handle w; return h; end
       func main; n = input
       label more; job = new; set job next jobs; jobs = copy job; n = sub n 1; if n more
       p = copy jobs
       label next; h = call connect p; p = get p next; use h; if p next
       end

   On the input `5000`, the fix is `keep jobs` after the `use`. That takes `held` from 1 to 5000, as the
   old `pin` did, and neither the report nor README.md warns that a `keep` can do so. A `tie w` before the
   `handle` also mends it, and holds 1. I'd propose the tie when only another object leads to the wrapper.
2. **Should `check` say when a run leaves some of its numbers unread?** Today two inputs that end up on
   one line count as one, in silence. With examples/files.prog, `0` and `1` on two lines confirm a
   failure. If the lines end in a bare carriage return, it says `0 confirmed and 2 unconfirmed, in 1 run`
   and exits with 0. That's rare, so I'd leave it.
