# Reviews

## 2027-01-09, at 7a0b6a4
I found no wrong answer, panic or lost data. I found four kinds of long program that take minutes
where a second would do.

**What I tried**
- 16,000 random programs with calls, loops, fields, ties, pins, closes, marks and faulty inputs, against
  an interpreter and a search for unprotected handles that I wrote separately. The failures, unconfirmed
  entries, counts of marks, exit codes, replays, fixed programs and `held` all agreed, and rule 9 held.
- Byte order marks, CRLF, a missing last newline, text that isn't UTF-8, control characters, keywords as
  names, odd numbers, and comments that look like marks or records.
- The edges of `--max-steps` and `--collect-at`, a link, a full disk, and `fix` piped into `check`.
- Long programs, of up to 1.4 million lines, and long runs.

### Bugs
Each input is what the Python prints, given to `toosoon check` with no inputs file. The reports are
right, and the time is the bug. Each should take about a second, as its near twin does. README.md
warns of quadratic time only "when thousands of things are live", and these never have more than about
25. Times are from a machine of four cores, with up to three of these running at once.

**1. Marking lines safe turns 0.2 seconds into 5 minutes.** A stream holds the file, and its handle is
copied into 20 variables. There are 80,000 lines.

    n, k = 10000, 20
    print("func main\ns = new\nf = open a\nset s file f\nh = handle f")
    for i in range(n):
        print(f"if 0 a{i}\nw{i} = get s file\nh = handle w{i}\nlabel a{i}\nuse h # safe")
        print(f"if 0 b{i}\ng{i % k} = copy h\nlabel b{i}")
    for j in range(k): print(f"use g{j} # safe")
    print("keep s\nend")

It took 303 seconds, and 59 with `n = 5000`. Without the comments it takes 0.2, and with `k = 10`, 0.3.

**2. A correct program with 20 open files takes a minute and a half.** It has no marks, and picks one of
the files at each branch. There are 100,000 lines.

    n, k = 20000, 20
    print("func main")
    for j in range(k): print(f"f{j} = open a{j}")
    print("h = handle f0")
    for i in range(n): print(f"if 0 a{i}\nt{i} = handle f{i % k}\nh = copy t{i}\nlabel a{i}\nuse h")
    for j in range(k): print(f"keep f{j}")
    print("end")

It took 90 seconds, and 45 with `k = 12`. With `k = 8` it takes 0.4, and with one `t` for all the
temporaries, 0.6.

**3. A loop is slowed by code that it skips.** At most two variables are live, and the run is within the
default limit.

    print("func main\nn = copy 3000000\nlabel top\nif 1 next")
    for i in range(20000): print(f"w{i} = open a\nif n next\nclose w{i}")
    print("label next\nn = sub n 1\nif n top\nend")

It took 103 seconds. With one `w` for all the wrappers, the same steps take 0.5.

**4. So is each call of a long function that returns at once.** README.md gives the memory that a call's
variables take, but no time.

    print("func main\nn = copy 1900000\nlabel top\ncall op 0\nn = sub n 1\nif n top\nend")
    print("func op rare\nif rare slow\nreturn\nlabel slow")
    for i in range(20000): print(f"x{i} = add rare {i}")
    print("end")

It took 84 seconds, and `held` took 73. With one `x` for all the results, the same steps take 0.4.

### For the owner to decide
1. **Should a mark in a shared helper cover callers that are added later?** It does, as the ticket asks.
   I marked a helper's `return h  # safe: callers keep w`, and added a caller that doesn't keep it, on a
   path that no input takes. `check` says `0 confirmed and 0 unconfirmed (1 marked safe)`, just as it would
   without that caller, though an input that takes the path does fail. README.md doesn't warn of this.
2. **Should marking the line that an entry names always remove the entry?** This is the open question in
   NOTES.md. With `use h # safe` and then a plain `use h`, the entry moves to the second line and isn't
   counted as marked safe. That hides nothing, so I'd keep it.

I left out the gaps that earlier tickets accepted: no limit on memory, the quadratic costs in README.md's
table, one resource named for each failure, and a closed use that's left out with its faulty input.
