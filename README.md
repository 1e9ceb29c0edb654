# pileup

A locking record engine that measures how much of its work is blocked, and decides which
transactions to admit, postpone or shed during a rush. A script supplies the arrivals on a made-up
clock, and the commits are kept in files.

    stet build -o tmp/pileup

    tmp/pileup run tmp/campus examples/morning.txt --trace   # commit a script, and print each event
    tmp/pileup show tmp/campus --prefix room/                # print records
    tmp/pileup rush > tmp/day.txt                            # make up an arrival day of 500 students
    tmp/pileup check tmp/day.txt                             # look for mistakes in a script
    tmp/pileup compare tmp/day.txt                           # compare policies, and save nothing

Some of what the last one prints, with times in ticks:

                                   admission control  admit everyone
    committed                                   1479            1479
    all ended by tick                           1104           15661
    mean wait in line                          377.1             0.0
    mean wait for locks                          3.0          3145.4
    mean time from arrival to end              387.6          3164.3
      median                                     373              18
      longest                                    805           15391
    mean blocked share, %                       11.8            96.3
    shed for deadlock                              3            5590

Control ends the rush 14 times sooner. The median shows its price: quick work waits in line too.

`run` and `compare` take `--limit N`, the blocked share's limit in percent (25), `--overtakes N`,
how often one transaction may be overtaken (20), `--within N`, which sets deadlines, and
`--soonest-first`, which tries the line in order of deadline.
`compare --from DATABASE` starts from saved records. A script named `-` is standard input. The exit
code is 1 for a problem with the database, and 2 for one with the script or the options.

After a crash, run the same script again. Transactions that have committed are skipped, by name.

Two warnings:
- **Only `run` reports a commit.** During a run, or after one that was killed or had a disk error,
  `show` and `compare --from` can see one tick's commits that aren't synced yet. A power loss before
  the next `run` may then undo them, all together.
- **A log that was cut short opens without its later commits,** however many, and with no error. It
  can't be told from a crash, so make sure that a copy of a database has finished.

## Scripts
Each line is `TIME TYPE NAME: STEP; STEP; ...`, or a comment that begins with `#`. Lines end with
LF, CR LF or a lone CR, in any mix.

    0 housing ann: add hall/elm 1; require hall/elm <= 2; work 6; set room/ann Elm 12

| Step | What it does | Lock |
|-|-|-|
| `read KEY` | Reads a record. The trace shows the value at the commit | shared |
| `require KEY <= N`, `require KEY >= N` | Rolls the transaction back unless that's true | shared |
| `set KEY VALUE` | Writes any text that has no `;` | exclusive |
| `add KEY N` | Adds a whole number, which may be negative | exclusive |
| `delete KEY` | Removes a record | exclusive |
| `work TICKS` | Lets time pass. Every other step takes one tick | |

A transaction keeps its locks until it ends, and commits after its last step.

## Deadlines
A line that begins `TIME TYPE NAME within N:` has its deadline at tick TIME + N, and `--within N`
does the same for the other lines. N is from 1 to 2^63 - 1, and a deadline past the clock's last
tick counts as none.

    0 housing bo within 7: set room/bo Elm 14; add hall/elm 1; work 3

A transaction may still commit or roll back in its deadline's tick. Otherwise it expires then,
whether in line, blocked or running. It leaves no writes, and running the script again retries it.
Admission control gives up sooner on one in line, as soon as its steps wouldn't fit before its
deadline. Admitting everyone has no such foresight.

The summary then counts the expiries, by type. This is from `compare --within 500`, on
`rush --students 5000 --ticks 3000`:

                                   admission control  admit everyone
    committed                                  10191            9985
    rolled back                                    0              86
    expired                                     4809            4929
      advising                                  3582            4929
      housing                                   1214               0
      id                                          13               0

Tight deadlines clear a pileup by themselves. With `--within 30`, admitting everyone commits more:
10,701 against 9,882.

### Soonest first
With `--soonest-first`, each pick from the line tries the soonest deadline first, whether it comes
from the script or from `--within`. Those with no deadline are tried last, and ties go by arrival.
The pick still looks only at the 64 earliest arrivals in line, and passes over one that's likely to
collide. Everything else keeps its order, and admitting everyone is unaffected.

`--overtakes` still holds. Once a transaction has been overtaken that often, nobody passes it,
however soon their deadline.

Take `rush --students 100 --ticks 150`, and give each housing line `within 15`. Admission control
lets 30 of those 100 expire, and with `--soonest-first`, 11. Admitting everyone loses none.

## How it decides
- **Admit.** The blocked share is the locks held by blocked transactions, out of all locks held.
  While it's over the limit, everyone waits in line, in order of arrival.
- **Postpone.** For each pair of types, the engine learns how often two that run together collide.
  A meeting counts as one collision at most, even if each waits for the other. A transaction that
  should expect more than one collision waits, and others may overtake it.
- **Shed.** Over the limit, blocked transactions that hold others up go back in line, the latest
  arrivals first. So does the latest arrival in a deadlock. They start again from their first step.

A blocked transaction waits for the holders that it can't share the key with. A reader that could
share with them waits instead for each writer ahead of it in the queue. A deadlock is a ring of such
waits. Its latest arrival is shed, even one that holds no lock, until no ring is left.

## What's proved
Admission:
- Nothing is admitted while the blocked share is over its limit. That share counts just the locks
  that have been granted, and counts one as blocked just while its holder waits for another.
- Nobody is overtaken more than the set number of times, over all of its stays in line.
- Each pick from the line takes the earliest arrival among the candidates. With `--soonest-first`, it
  takes the soonest deadline, with no deadline counting as last, and ties going by arrival.
- Picking goes on until no candidate is left, or the engine finds the share over its limit.

A candidate is among the first 64 in line, may overtake all who are ahead of it, and isn't judged
likely to collide. That judgment is only tested, and so is holding shed work back until its rival
stops running. It's also only tested that the engine picks in every tick, and that it never takes a
share within the limit to be over it. So the proofs don't rule out needless waiting.

Records:
- A step is only done while its transaction holds its lock, which it keeps until it ends or is shed.
  So no running transaction has read or written a record that another running one has written.
- Only a commit changes the records. It changes them just as its transaction would if it ran alone
  at that moment, and its `require` steps would all pass then.
- Shed work leaves no writes, and goes back to its original place in line.

Deadlines:
- Nothing commits after its deadline, and nothing is still in line or running when that tick is over.
- Expired work leaves no writes, no locks, and no place in line or in a lock's queue.
- Work without a deadline never expires. Other work only expires in its deadline's tick or, under
  admission control, while it's in line and can't finish in time.
- Admission control never admits work whose steps add up to more ticks than it has left.

Saving:
- A tick's commits are saved together, and the trace shows them only after the log has accepted them.
- That save has the names and all of the writes of just those commits, as if they had run one at a
  time. It has nothing from work that was shed, rolled back or expired. Replaying it gives the same
  records and names.
- Only `run` writes to the disk.

The proofs start from the steps, the deadlines and the settings that the engine is given, and stop
where a save is handed to the log, which is Stet's `server/wal`. That commits then last is only
tested. So is the checkpoint, a copy of all records and names that replaces the older saves from time
to time. The proofs don't say that anything ever commits, or that a step takes the ticks that it should.

## What's only tested
- Every transaction ends, and ends once. The values that it reads, and whether it rolls back, match
  running the transactions one at a time. These are tested on generated rushes, whose blocked share
  is also worked out afresh from the script at each admission.
- The files give back what was saved. Generated rushes are run through the command, and the records
  and names are read back after a power loss.
- Reported commits survive a kill, a power loss and a failing disk, and none is saved in part or
  twice. The faults are also aimed at a tick with several commits, and at checkpoints that are made
  to come early. Checkpoints at their real size, of 4 MiB, are only run without faults. A damaged
  log, two runs at once, and reading during a run and its checkpoint are tested too.
- `--limit`, `--overtakes`, `--within` and `--soonest-first` reach the engine, in both `run` and
  `compare`, and only admission control is set to give up early or to go by deadline.
- Without deadlines, `--soonest-first` changes no event of a whole run.
- The order of expiries in a tick, and that none gets a lock from another that expires with it.
- The choice of what to shed over the limit, and the rates that a crowd teaches, match what's worked
  out from the script.
- Whoever is shed for a deadlock is the latest arrival in a ring of waits, and no ring outlasts its
  tick. The waits in generated rushes are worked out afresh from the script.
- Two that meet are counted as colliding once, whichever waits first, and two types never have more
  collisions than meetings. Behind more than 16 holders or waiters, the count comes from a sample.
- Reading scripts, with any of the three line ends, and putting them in order of arrival.
- Skipping what has committed, and the tables' numbers.

## What's checked at run time
A run panics if work is left with nothing able to move, if a blocked transaction asks for another
lock, if one that isn't running and blocked is shed, or if one that leaves the line or a lock's
queue isn't found there.

## Size
Records and the script are held in memory. A day of 100,000 students (300,000 transactions) took 14
seconds and 570 MB to run, with a sync for each tick that has a commit. `compare` has to play out
every restart of admitting everyone, and those can grow with the square of the rush: 8,000 students
over 300 ticks took 5 seconds. Pileups of up to 350,000 transactions, in the shapes of
test/crowds.sh, take a few seconds to compare.

A wait costs no more for a crowd that's running, or that holds nobody up. 100,000 readers, 100,000
bookers behind them and one more writer take about 3 seconds to compare. So does a bulk update of
100,000 keys beside 100,000 other waits. The search for a deadlock is only slow with a crowd on each
side of a wait that's both blocked and holding others up. Those who hold the same keys and queue
together share that search. But 5,000 that waited one at a time, between two such crowds of 5,000,
took 11 seconds, and that case grows with the square.

Expiring 100,000 transactions, in line or behind one lock, takes under half a second to compare if
they leave from either end, and up to 4 seconds if they all leave from the middle. That case grows
with the square of the queue: 300,000 that arrived in one tick took 7 seconds to run.

`--soonest-first` adds no time to the day of 100,000 students. At worst, it asks the forecast 64
times for a pick: 100,000 transactions of 100 types, each due before all ahead of it, took 6 seconds
to compare in place of 2, and 23 with the largest `--overtakes`.
