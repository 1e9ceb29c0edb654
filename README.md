# pileup

Pileup is a small record store that keeps working through a rush. On a campus's arrival day, new
students all update their housing, advising and ID records at once, and a database that starts every
transaction immediately spends its time waiting on locks. Pileup measures how much of its work is
waiting, and holds some back so that the rest can finish. That's called admission control.

You give it a script of transactions, which arrive on a made-up clock that counts in ticks. It can
run the script and keep the commits in files, or compare admission control with admitting everyone.

## How it decides
A transaction locks each record that it uses, and keeps its locks until it ends. While it waits for
a lock, it's *blocked*. The *blocked share* is the locks held by blocked transactions, out of all
locks held.

Each arrival joins the *line*, where transactions wait to start, in order of arrival. To *admit* one
is to start it, and it *overtakes* any earlier arrival that's still in line. To *shed* one is to undo
its work, free its locks and put it back in its original place in line. It later starts again from
its first step.

- The engine admits nobody while the blocked share is over its limit. It also sheds blocked
  transactions that hold others up then, the latest arrivals first.
- Two transactions *meet* if they run at the same time, and *collide* if either waits for the other.
  For each pair of types, the engine learns how often a meeting is a collision. A transaction that
  should expect more than one collision stays in line, and others may overtake it.
- A *deadlock* is a ring of transactions that each wait for the next. Its latest arrival is shed,
  even one that holds no lock, until no ring is left.

## An example
Each line of examples/morning.txt gives a transaction's time of arrival, type, name and steps:

    # Bo waits for Ann, which holds back the ID card until she has committed.
    0 housing  ann: add hall/elm 1; require hall/elm <= 2; work 6; set room/ann Elm 12
    0 housing  bo:  set room/bo Elm 14; add hall/elm 1; require hall/elm <= 2
    1 id       card-bo: read room/bo; set card/bo 100002

Build the program, and run that script on a new database:

    stet build -o tmp/pileup
    tmp/pileup run tmp/campus examples/morning.txt --trace

It says on standard error that it created the database, and prints each event and then a summary:

    0 ann arrived (housing)
    0 bo arrived (housing)
    0 ann admitted (0 of 0 locks blocked)
    0 bo admitted (0 of 1 locks blocked)
    1 card-bo arrived (id)
    1 bo blocked on hall/elm
    1 card-bo postponed (the blocked share is over its limit)
    9 ann committed
    9 bo unblocked
    9 card-bo admitted (0 of 2 locks blocked)
    9 card-bo blocked on room/bo
    11 bo committed
    11 card-bo unblocked
    13 card-bo committed (read room/bo = Elm 14)
    committed                         3
    rolled back                       0
    all ended by tick                13
    mean wait in line               2.7
    mean wait for locks             3.3
    mean time from arrival to end  10.7
      median                         11
      95th percentile                12
      longest                        12
    mean blocked share, %          30.8
    postponed on arrival              1
    shed for overload                 0
    shed for deadlock                 0

    types that collide    per 100 meetings
    housing with housing              22.2
    housing with id                   22.2

Now `tmp/pileup show tmp/campus` prints the records that were saved:

    card/bo 100002
    hall/elm 2
    room/ann Elm 12
    room/bo Elm 14

## Commands
| Command | What it does |
|-|-|
| `run DATABASE SCRIPT` | Runs a script and saves its commits. `--trace` prints each event |
| `compare SCRIPT` | Runs it with admission control and without, and saves nothing. `--from DATABASE` starts from saved records |
| `show DATABASE` | Prints the records. `--prefix TEXT` picks the keys that begin with that |
| `check SCRIPT` | Looks for mistakes in a script |
| `rush` | Prints the script of a made-up arrival day. It takes `--students`, `--ticks` and `--seed` |

Both `run` and `compare` take these options:

| Option | What it does |
|-|-|
| `--limit N` | Sets the blocked share's limit, in percent. The default is 25 |
| `--overtakes N` | Sets how often one transaction may be overtaken. The default is 20 |
| `--within N` | Gives a deadline to each transaction whose line sets none |
| `--soonest-first` | Tries the line in order of deadline |

A script named `-` is standard input. The exit code is 1 for a problem with the database, and 2 for
one with the script or the options.

After a crash, run the same script again. Transactions that have committed are skipped, by name.
Read [Limits](#limits) before you rely on that.

To see what admission control is worth, try `tmp/pileup rush | tmp/pileup compare -`. Both policies
commit 1,479 transactions, but control is done by tick 1,104, and admitting everyone by tick 15,661.
The price is that quick work waits in line too: the median time is 373 ticks, against 18.

## Scripts
Each line is `TIME TYPE NAME: STEP; STEP; ...`, or a comment that begins with `#`. Lines end with
LF, CR LF or a lone CR, in any mix.

    0 housing ann: add hall/elm 1; require hall/elm <= 2; work 6; set room/ann Elm 12

| Step | What it does | Lock |
|-|-|-|
| `read KEY` | Reads a record. The trace shows the value at the commit | shared |
| `require KEY <= N`, `require KEY >= N` | Rolls the transaction back unless that's true | shared |
| `set KEY VALUE` | Writes any text that has no `;` | exclusive |
| `add KEY N` | Adds a whole number, which may be negative | exclusive |
| `delete KEY` | Removes a record | exclusive |
| `work TICKS` | Lets time pass. Every other step takes one tick | |

A transaction keeps its locks until it ends, and commits after its last step.

## Deadlines
A line that begins `TIME TYPE NAME within N:` has its deadline at tick TIME + N, and `--within N`
does the same for the other lines. N is from 1 to 2^63 - 1, and a deadline past the clock's last
tick counts as none.

    0 housing bo within 7: set room/bo Elm 14; add hall/elm 1; work 3

A transaction may still commit or roll back in its deadline's tick. Otherwise it expires then,
whether in line, blocked or running. It leaves no writes, and running the script again retries it.
Admission control gives up sooner on one in line, as soon as its steps wouldn't fit before its
deadline. Admitting everyone has no such foresight. The summary then counts the expiries, by type.

### Soonest first
With `--soonest-first`, each pick from the line tries the soonest deadline first, whether it comes
from the script or from `--within`. Those with no deadline are tried last, and ties go by arrival.
The pick still looks only at the 64 earliest arrivals in line, and passes over one that's likely to
collide. Everything else keeps its order, and admitting everyone is unaffected.

`--overtakes` still holds. Once a transaction has been overtaken that often, nobody passes it,
however soon their deadline.

Take `rush --students 100 --ticks 150`, and give each housing line `within 15`. Admission control
lets 30 of those 100 expire, and with `--soonest-first`, 11. Admitting everyone loses none.

## What's proved
`stet prove` shows that these rules hold for every script.

### Admission
- Nothing is admitted while the blocked share is over its limit. That share counts just the locks
  that have been granted, and counts one as blocked just while its holder waits for another.
- Nobody is overtaken more than the set number of times, over all of its stays in line.
- Each pick from the line takes the earliest arrival among the candidates. With `--soonest-first`, it
  takes the soonest deadline, with no deadline counting as last, and ties going by arrival.
- Picking goes on until no candidate is left, or the engine finds the share over its limit.

A candidate is among the first 64 in line, may overtake all who are ahead of it, and isn't judged
likely to collide. That judgment is only tested, and so is holding shed work back until its rival
stops running. It's also only tested that the engine picks in every tick, and that it never takes a
share within the limit to be over it. So the proofs don't rule out needless waiting.

### Records
- A step is only done while its transaction holds its lock, which it keeps until it ends or is shed.
  So no running transaction has read or written a record that another running one has written.
- Only a commit changes the records. It changes them just as its transaction would if it ran alone
  at that moment, and its `require` steps would all pass then.
- Shed work leaves no writes, and goes back to its original place in line.

### Expiry
- Nothing commits after its deadline, and nothing is still in line or running when that tick is over.
- Expired work leaves no writes, no locks, and no place in line or in a lock's queue.
- Work without a deadline never expires. Other work only expires in its deadline's tick or, under
  admission control, while it's in line and can't finish in time.
- Admission control never admits work whose steps add up to more ticks than it has left.

### Saving
- A tick's commits are saved together, and the trace shows them only after the log has accepted them.
- That save has the names and all of the writes of just those commits, as if they had run one at a
  time. It has nothing from work that was shed, rolled back or expired. Replaying it gives the same
  records and names.
- Only `run` writes to the disk.

The proofs start from the steps, the deadlines and the settings that the engine is given, and stop
where a save is handed to the log, which is Stet's `server/wal`. That commits then last is only
tested. So is the checkpoint, a copy of all records and names that replaces the older saves from time
to time. The proofs don't say that anything ever commits, or that a step takes the ticks that it should.

## What's only tested
`stet test --thorough --scripts` checks these rules on chosen and generated cases.

- Every transaction ends, and ends once. The values that it reads, and whether it rolls back, match
  running the transactions one at a time. These are tested on generated rushes, whose blocked share
  is also worked out afresh from the script at each admission.
- The files give back what was saved. Generated rushes are run through the command, and the records
  and names are read back after a power loss.
- Reported commits survive a kill, a power loss and a failing disk, and none is saved in part or
  twice. The faults are also aimed at a tick with several commits, and at checkpoints that are made
  to come early. Checkpoints at their real size, of 4 MiB, are only run without faults. A damaged
  log, two runs at once, and reading during a run and its checkpoint are tested too.
- `--limit`, `--overtakes`, `--within` and `--soonest-first` reach the engine, in both `run` and
  `compare`, and only admission control is set to give up early or to go by deadline.
- Without deadlines, `--soonest-first` changes no event of a whole run.
- Those that expire together do so in order of arrival, and none gets a lock from another of them.
- The choice of what to shed over the limit, and the rates that a crowd teaches, match what's worked
  out from the script.
- Whoever is shed for a deadlock is the latest arrival in a ring of waits, and no ring outlasts its
  tick. The waits in generated rushes are worked out afresh from the script.
- Two that meet are counted as colliding once, whichever waits first, and two types never have more
  collisions than meetings. Behind more than 16 holders or waiters, the count comes from a sample.
- A script reads the same with any of the three line ends, and is put in order of arrival.
- A rerun skips just what has committed.
- The tables give the right numbers.

## What's checked at run time
A run panics if work is left with nothing able to move, if a blocked transaction asks for another
lock, if one that isn't running and blocked is shed, or if one that leaves the line or a lock's
queue isn't found there.

## Limits
### Your data
- **Only `run` reports a commit.** During a run, or after one that was killed or had a disk error,
  `show` and `compare --from` can see one tick's commits that aren't synced yet. A power loss before
  the next `run` may then undo them, all together.
- **A log that was cut short opens without its later commits,** however many, and with no error. It
  can't be told from a crash, so make sure that a copy of a database has finished.
- **A rerun tries rolled-back and expired work against later records.** So a crash and a rerun can
  leave other records than one whole run.

### Where admission control does worse
- Until the engine has learned about its type, work starts nine at a time. So urgent work can expire
  while no lock is held.
- Harmless work of many types is held back too, so a type should be shared by many transactions.
  A script of 30,000 transactions of 100 types took over 300 times as many ticks as admitting everyone.
- `--soonest-first` can make things worse. On `rush --ticks 1100`, with `within 15` on each housing
  line, 66 expire without it and 175 with it, or 28 with `--overtakes 1000` too.
- Tight deadlines clear a pileup by themselves. On `rush --students 5000 --ticks 3000`, with
  `--within 30`, admitting everyone commits 10,701 and admission control 9,882.

### Time and memory
The records and the script are held in memory, and `run` syncs the disk in each tick that has a
commit. For a day of 100,000 students (300,000 transactions), allow about 600 MB, and from 15 seconds
to a minute. Most pileups of that size take a few seconds to compare.

Each running reader also keeps a copy of what it read: 10,000 readers of 100 KB took 1 GB.

These shapes are still slow. The first three grow with the square of the crowd.
- `compare` has to play out every restart of admitting everyone. It's slow on a check and then a
  write of one key, as in `require hall <= 99999; add hall 1`: 2,000 such lines restart 1,999,000
  times. A dense day restarts often too, and 8,000 students over 300 ticks take 5 to 10 seconds.
- The search for a deadlock is slow when transactions wait one at a time between two crowds that are
  both blocked and holding others up. With 5,000 of each, it took 11 seconds.
- Expiring from the middle of the line, or of a lock's queue, is slower than from either end. It
  takes several seconds for 100,000 transactions.
- `--soonest-first` is slow on work of many types, if each is due before all that are ahead of it.
  With 100,000 transactions of 100 types, `compare` took 6 seconds in place of 2, and 23 with the
  largest `--overtakes`.
