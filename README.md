# pileup

A locking record engine that measures how much of its work is blocked, and decides which
transactions to admit, postpone or shed during a rush. A script supplies the arrivals on a made-up
clock, and the commits are kept in files.

    stet build -o tmp/pileup

    tmp/pileup run tmp/campus examples/morning.txt --trace   # commit a script, and print each event
    tmp/pileup show tmp/campus --prefix room/                # print records
    tmp/pileup rush > tmp/day.txt                            # make up an arrival day of 500 students
    tmp/pileup check tmp/day.txt                             # look for mistakes in a script
    tmp/pileup compare tmp/day.txt                           # compare policies, and save nothing

Some of what the last one prints, with times in ticks:

                                   admission control  admit everyone
    committed                                   1479            1479
    all ended by tick                           1037           15661
    mean wait in line                          352.1             0.0
    mean wait for locks                          3.1          3145.4
    mean time from arrival to end              362.6          3164.3
      median                                     364              18
      longest                                    738           15391
    mean blocked share, %                       12.1            96.3
    shed for deadlock                              4            5590

Control ends the rush 15 times sooner. The median shows its price: quick work waits in line too.

`run` and `compare` take `--limit N`, the blocked share's limit in percent (25), and
`--overtakes N`, how often one transaction may be overtaken (20). `compare --from DATABASE` starts
from saved records. A script named `-` is standard input. The exit code is 1 for a problem with the
database, and 2 for one with the script or the options.

After a crash, run the same script again. Transactions that have committed are skipped, by name.

Two warnings:
- **Only `run` reports a commit.** During a run, or after one that was killed or had a disk error,
  `show` and `compare --from` can see one tick's commits that aren't synced yet. A power loss before
  the next `run` may then undo them, all together.
- **A log that was cut short opens without its later commits,** however many, and with no error. It
  can't be told from a crash, so make sure that a copy of a database has finished.

## Scripts
Each line is `TIME TYPE NAME: STEP; STEP; ...`, or a comment that begins with `#`.

    0 housing ann: add hall/elm 1; require hall/elm <= 2; work 6; set room/ann Elm 12

| Step | What it does | Lock |
|-|-|-|
| `read KEY` | Reads a record. The trace shows the value at the commit | shared |
| `require KEY <= N`, `require KEY >= N` | Rolls the transaction back unless that's true | shared |
| `set KEY VALUE` | Writes any text that has no `;` | exclusive |
| `add KEY N` | Adds a whole number, which may be negative | exclusive |
| `delete KEY` | Removes a record | exclusive |
| `work TICKS` | Lets time pass. Every other step takes one tick | |

A transaction keeps its locks until it ends, and commits after its last step.

## How it decides
- **Admit.** The blocked share is the locks held by blocked transactions, out of all locks held.
  While it's over the limit, everyone waits in line, in order of arrival.
- **Postpone.** For each pair of types, the engine learns how often two that run together collide.
  A transaction that should expect more than one collision waits, and others may overtake it.
- **Shed.** Over the limit, blocked transactions that hold others up go back in line, the latest
  arrivals first. So does the latest arrival in a deadlock. They start again from their first step.

## What's proved
- Nothing is admitted while the blocked share is over its limit. That share counts just the locks
  that have been granted, and counts as blocked just those whose holder is in a lock's queue.
- Nobody is overtaken more than the set number of times, over all of its stays in line.
- Shedding changes no record, drops the transaction's unsaved writes, and puts it back in a line
  that's always in order of arrival. No step changes a record until its transaction has done them all.
- A step is only done while its transaction holds its lock, which it keeps until it ends or is shed.
  A key that's locked for writing has only one holder. So no running transaction has read or written
  a record that another running one has written.
- A commit changes the records just as its transaction would if it ran alone at that moment, and
  its `require` steps would all pass then.
- A tick that has a commit is printed only after the log has accepted one save for it. That save has
  just the names of the tick's commits, and changes the records just as their steps would, one
  transaction at a time. So it has all of their writes, and none from work that was shed or rolled
  back. Replaying that save has the same effect on the records and the names.
- Only `run` writes to the disk.

The proofs stop at the log, which is Stet's `server/wal`, and start from the steps and the settings
that the engine is given. They don't say that anything ever commits.

## What's only tested
- Every transaction ends, and ends once. The values that it reads, and whether it rolls back, match
  running the transactions one at a time. These are tested on generated rushes, whose blocked share
  is also worked out afresh from the script at each admission.
- The files give back what was saved. Generated rushes are run through the command, and the records
  and names are read back after a power loss.
- Reported commits survive a kill, a power loss and a failing disk, and none is saved in part or
  twice. The faults are also aimed at a tick with several commits, and at checkpoints that are made
  to come early. Checkpoints at their real size, of 4 MiB, are only run without faults. A damaged
  log, two runs at once, and reading during a run and its checkpoint are tested too.
- `--limit` and `--overtakes` reach the engine, in both `run` and `compare`.
- The choice of what to shed over the limit, and the rates that a crowd teaches, match what's worked
  out from the script.
- Reading scripts and putting them in order of arrival, skipping what has committed, finding
  deadlocks, and the tables' numbers.

## What's checked at run time
A run panics if work is left with nothing able to move, if a blocked transaction asks for another
lock, or if one that isn't blocked is shed.

## Size
Records and the script are held in memory. A day of 100,000 students (300,000 transactions) took 13
seconds and 570 MB to run, with a sync for each tick that has a commit. `compare` has to play out
every restart of admitting everyone, and those can grow with the square of the rush: 8,000 students
over 300 ticks took 4 seconds. Pileups of up to 200,000 transactions, in the shapes of
test/crowds.sh, take a second or two to compare.
