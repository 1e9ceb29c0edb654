# Reviews

## 2027-01-08, of 32713d2
Two bugs, both of speed. I found no wrong answer and no panic, and lost no data except as README.md
warns.

### What I tried
- 6,000 generated scripts through `run --trace`, `compare` and `show`, against a checker of my own.
  They mixed deadlines, `--within`, `--soonest-first`, the extremes of `--limit` and `--overtakes`,
  lines longer than 64, and times near the clock's end. The records, reads, picks, overtakes, expiries,
  commit times and waiting times all matched. So did README.md's tables.
- Odd text: keywords as names and keys, `#` and `:` in values, Unicode spaces, CR LF, an empty script,
  the 64-bit limits, and a value of 1.1 GB.
- Each file of a database removed, emptied, cut and damaged, before and after a checkpoint. A database
  behind a link, inside another, and moved, emptied or overwritten during a run. Two runs at once, a
  kill and a rerun, and `show` piped into `run`. I couldn't try a power loss.
- Large pileups in shapes that test/ doesn't have.

### Bugs
**1. One more writer makes a pileup take minutes.** Students look at a hall, others read the rules and
then book it, and a clerk changes the rules:

    awk -v n=100000 'BEGIN {
      for (i = 0; i < n; i++) print "100 t look" i ": read hall; work 10"
      for (i = 0; i < n; i++) print "100 t book" i ": read rules; work 2; add hall 1"
      print "100 t clerk: work 1; set rules 2"
    }' > crowd
    tmp/main compare crowd
    tmp/main run tmp/db crowd

It should take seconds. Without the clerk's line, `compare` takes 1.4 s and `run` 7 s. There's no
deadlock, admitting everyone restarts nothing, and admission control sheds 99,999 times in all, so
this isn't the square of restarts that README.md warns of.

`compare` took 237 s and `run` 125 s, though their answers look right. The time grows with the square
of the crowd: `compare` took 38 s with n=40000.

**2. Many separate deadlocks in one tick take time in the square of their number.** Each pair here has
a key of its own:

    awk -v n=300000 'BEGIN {
      for (i = 0; i < 3000; i++) print "0 t calm" i ": work 1"
      for (i = 0; i < n; i++) {
        print "100 t a" i ": read k" i "; add k" i " 1"
        print "100 t b" i ": read k" i "; add k" i " 1"
      }
    }' > pairs

It should take seconds, since each pair restarts just once, and all is over by tick 106. With
`add KEY 0` in place of each `read KEY`, the pairs wait without a deadlock, and `compare` takes 4 s
and `run` 2 s.

`compare` took 79 s and `run` 38 s. `compare` took 0.6 s with n=20000, and 9 s with n=100000, so this
only matters in a very large rush.

### Known gaps, for the owner to decide
README.md or NOTES.md names each of these, and each could hurt a user.
- **A log that was cut short loses reported commits.** With a log of 700 commits cut in half, `show`
  gave the records as of the 638th, with no warning and exit code 0. `run` goes on from there. It
  mentions the leftover bytes on standard error, but says nothing if the cut falls between two saves.
- **`--soonest-first` saves little in a heavier rush.** Take `rush --students 200 --ticks 300`, with
  `within 15` on each housing line. 136 expire without the option, 104 with it, and 3 when everyone is
  admitted. With `--overtakes 1000` it's 11, so this bears on the open question in NOTES.md. With 500
  students, 460 expire, or 418 with `--overtakes 100000`, against 69.
- **Urgent work can expire while no lock is held at all,** even with `--soonest-first`. After nine
  lines of `0 report NAME: work 1000`, the line `1 id ann within 100: set card/ann 1` expires in line,
  since unknown work starts nine at a time. So does `0 t urgent within 20: work 1` after 100 lines of
  `0 t NAME: work 50`. Admitting everyone commits both.
- **`compare` is slow on a plain check and then a write.** 10,000 lines of
  `0 t NAME: require hall <= 99999; add hall 1` took 168 s, since admitting everyone restarts
  49,995,000 times. It prints nothing meanwhile.

## 2027-01-08, of d64188d
The same code again, looking where the review above didn't. Four more bugs: two wrong answers, and two
of speed. I found no wrong record, no lost data and no panic.

### What I tried
- 11,700 generated scripts through `run --trace`, against a lock table of my own. It checked the
  blocked share at each admission and its mean, what's shed over the limit, and each deadlock. All
  matched but the choice of whom to shed in a deadlock.
- A search through 620,000 small scripts for work that's shed over and over while a long job runs. It
  found none.
- 480 runs with checkpoints at their real size, of which 59 were killed and 201 hit a limit on file
  size. No reported commit was lost or repeated. Damage to a checkpoint was refused in all 168 tries.
- Every Unicode character in keys and values, odd paths and options, closed and full output, up to
  1,000 types, and pileups that put two of test/'s shapes side by side.

Several runs shared the machine, so the times are rough.

### Bugs
**1. A deadlock sheds the wrong transaction, which can then miss its deadline.** Run this with
`run --trace`:

    0 t ann: read hall; work 3; set room 1
    0 t bo within 6: set room 2; work 1; read hall
    0 t cy: work 1; set hall 1

At tick 4, ann waits for bo, bo waits behind cy, and cy waits for ann. Bo could share `hall` with ann,
so there's no deadlock without cy. README.md says that the latest arrival in a deadlock is shed, and
that's cy. Bo would then commit at tick 5, and all three would commit.

The program printed `4 bo shed (deadlock)` and `4 bo expired (in line)`, so bo's write is never made.
Both columns of `compare` lose bo too. In my generated scripts, 3,075 of the 68,544 that were shed for
deadlock weren't the latest arrival in any ring of waits that they were in.

**2. The table of types that collide is about twice too high for types that deadlock.** Here a and b
meet 1,000 times, and collide in every second meeting:

    awk 'BEGIN {
      for (i = 0; i < 1000; i++) {
        print 100 * i " a a" i ": set x 1; set y 1"
        print 100 * i " b b" i ": " (i % 2 ? "set z 1" : "set y 1; set x 1")
      }
    }' | tmp/main compare -

It should give a little under 50 per 100 meetings, since README.md says that the engine learns how
often two that run together collide. It gives 46.9 if b takes x before y, and so only waits.

It printed `a with b 83.7`. If they deadlock in every meeting, it prints `100.0`, though NOTES.md says
that a pair that always collides stays short of 100. This is the forecast that postpones work.

**3. A bulk update takes minutes to compare when others wait for keys that it never touches.**

    awk -v n=100000 'BEGIN {
      printf "0 t bulk: work 1"
      for (i = 0; i < n; i++) printf "; set k%d 1", i
      print ""
      for (i = 0; i < n; i++) {
        print 3 * i " t edit" i ": set k" i " 2; work 2"
        print "0 t slow" i ": set p" i " 1; work " 4 * n
        print "0 t next" i ": set p" i " 2"
      }
    }' > bulk

It should take seconds, since nothing is shed or restarted. `compare` takes under 3 s without the
`bulk` line, or without the `next` lines, and `run` takes under 3 s on the whole script.

`compare` took 461 s, and 13 s with n=25000.

**4. Writers that give up one at a time take minutes beside an unrelated queue.** Unlike the first bug
of the review above, nothing is shed, and the two crowds have no key in common.

    awk -v n=100000 'BEGIN {
      for (i = 0; i < 3000; i++) print "0 t calm" i ": work 1"
      print "99 t holder: set hall 1; work " 5 * n
      for (i = 0; i < n; i++) print "100 t look" i ": read rules; work " 4 * n
      for (i = 0; i < n; i++) print "100 t book" i ": set own" i " 1; add hall 1"
      for (i = 0; i < n; i++)
        print "100 t clerk" i " within " 7 + 3 * i ": work " 5 + 3 * i "; set rules 1"
    }' > clerks

It should take seconds. Without any one of the three crowds, `compare` takes under 3 s.

`compare` and `run` each took about 220 s. `compare` took 10 s with n=25000.

### Known gaps, for the owner to decide
- **Running a script again can commit work that was refused.** README.md advises a rerun after a
  crash, and NOTES.md says that work which rolled back is tried again. It then sees records from later
  in the script. Take `0 t pay: require cash >= 10; add cash -10` and `5 t fund: add cash 10`. The
  first run reports that pay rolled back, and leaves `cash 10`. The second commits pay, and leaves
  `cash 0`. So a crash and a rerun can give other records than a run that wasn't interrupted.
- **Harmless work of many types is held back for a long time.** NOTES.md says that a type should be
  shared by many transactions, but 1,000 of each isn't enough. I gave 300,000 lines of
  `0 TYPE NAME: set NAME 1; work N` one of 300 types at random, and N from 1 to 1,000. No two share a
  key. Admission control ended at tick 2,954,622, and admitting everyone at tick 1,001.
- **Readers can take far more memory than the records and the script,** which are all that README.md
  names. With one value of 100 KB, and 100,000 overlapping lines of `read doc; work 2000`, `compare`
  took 10 GB for a script of 3.5 MB.
