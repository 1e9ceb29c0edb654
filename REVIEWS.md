# Reviews

## 2027-01-08, of 32713d2
Two bugs, both of speed. I found no wrong answer and no panic, and lost no data except as README.md
warns.

### What I tried
- 6,000 generated scripts through `run --trace`, `compare` and `show`, against a checker of my own.
  They mixed deadlines, `--within`, `--soonest-first`, the extremes of `--limit` and `--overtakes`,
  lines longer than 64, and times near the clock's end. The records, reads, picks, overtakes, expiries,
  commit times and waiting times all matched. So did README.md's tables.
- Odd text: keywords as names and keys, `#` and `:` in values, Unicode spaces, CR LF, an empty script,
  the 64-bit limits, and a value of 1.1 GB.
- Each file of a database removed, emptied, cut and damaged, before and after a checkpoint. A database
  behind a link, inside another, and moved, emptied or overwritten during a run. Two runs at once, a
  kill and a rerun, and `show` piped into `run`. I couldn't try a power loss.
- Large pileups in shapes that test/ doesn't have.

### Bugs
**1. One more writer makes a pileup take minutes.** Students look at a hall, others read the rules and
then book it, and a clerk changes the rules:

    awk -v n=100000 'BEGIN {
      for (i = 0; i < n; i++) print "100 t look" i ": read hall; work 10"
      for (i = 0; i < n; i++) print "100 t book" i ": read rules; work 2; add hall 1"
      print "100 t clerk: work 1; set rules 2"
    }' > crowd
    tmp/main compare crowd
    tmp/main run tmp/db crowd

It should take seconds. Without the clerk's line, `compare` takes 1.4 s and `run` 7 s. There's no
deadlock, admitting everyone restarts nothing, and admission control sheds 99,999 times in all, so
this isn't the square of restarts that README.md warns of.

`compare` took 237 s and `run` 125 s, though their answers look right. The time grows with the square
of the crowd: `compare` took 38 s with n=40000.

**2. Many separate deadlocks in one tick take time in the square of their number.** Each pair here has
a key of its own:

    awk -v n=300000 'BEGIN {
      for (i = 0; i < 3000; i++) print "0 t calm" i ": work 1"
      for (i = 0; i < n; i++) {
        print "100 t a" i ": read k" i "; add k" i " 1"
        print "100 t b" i ": read k" i "; add k" i " 1"
      }
    }' > pairs

It should take seconds, since each pair restarts just once, and all is over by tick 106. With
`add KEY 0` in place of each `read KEY`, the pairs wait without a deadlock, and `compare` takes 4 s
and `run` 2 s.

`compare` took 79 s and `run` 38 s. `compare` took 0.6 s with n=20000, and 9 s with n=100000, so this
only matters in a very large rush.

### Known gaps, for the owner to decide
README.md or NOTES.md names each of these, and each could hurt a user.
- **A log that was cut short loses reported commits.** With a log of 700 commits cut in half, `show`
  gave the records as of the 638th, with no warning and exit code 0. `run` goes on from there. It
  mentions the leftover bytes on standard error, but says nothing if the cut falls between two saves.
- **`--soonest-first` saves little in a heavier rush.** Take `rush --students 200 --ticks 300`, with
  `within 15` on each housing line. 136 expire without the option, 104 with it, and 3 when everyone is
  admitted. With `--overtakes 1000` it's 11, so this bears on the open question in NOTES.md. With 500
  students, 460 expire, or 418 with `--overtakes 100000`, against 69.
- **Urgent work can expire while no lock is held at all,** even with `--soonest-first`. After nine
  lines of `0 report NAME: work 1000`, the line `1 id ann within 100: set card/ann 1` expires in line,
  since unknown work starts nine at a time. So does `0 t urgent within 20: work 1` after 100 lines of
  `0 t NAME: work 50`. Admitting everyone commits both.
- **`compare` is slow on a plain check and then a write.** 10,000 lines of
  `0 t NAME: require hall <= 99999; add hall 1` took 168 s, since admitting everyone restarts
  49,995,000 times. It prints nothing meanwhile.
