# Notes

## Rules that must always hold
1. Nothing is admitted while the share of locks held by blocked transactions is over its limit.
   That includes work that was shed.
2. Nobody is overtaken more than the set number of times, over all of its stays in line.
3. Work that is shed leaves no writes behind, and keeps its original place in line.
4. A commit that was reported survives a crash, and no transaction is ever saved in part or twice.
5. Transactions don't see or spoil each other's unfinished work: the outcome is the same as if they
   had run one at a time, in the order that they ended.
6. Every transaction ends. Nobody waits forever, in line or for a lock.
7. Nothing commits after its deadline, and no transaction outlasts that tick.
8. Expired work leaves no writes and no locks behind, and work without a deadline never expires.
9. Admission control never starts work that can't finish in time.
10. Of two that could each be admitted next, the earlier arrival goes first. With `--soonest-first`,
    the sooner deadline does, having none counts as last, and ties go by arrival. One could be
    admitted next if it's among the 64 earliest arrivals then in line, isn't likely to collide or
    giving way to a rival, and would break none of the rules above.
11. Whoever is shed for a deadlock is the latest arrival in a ring of waits, and no ring outlasts its
    tick. A blocked transaction waits for the holders that it can't share the key with. A reader that
    could share with them waits instead for each writer ahead of it in the queue.
12. A script means the same with any of the three line ends: LF, CR LF and a lone CR. Each is one
    line end when an error gives a line number.
13. A meeting counts as one collision at most, even if each of the two waits for the other. One that
    starts again meets everyone afresh. Behind more than 16 holders or waiters, a wait's collisions
    may be estimated from a sample. That wait's count can then be too high or too low, but a pair of
    types never has more collisions than meetings.

## Other rules that a user would notice
### The clock and the line
- A script's lines may be in any order. Arrivals at the same tick keep the script's order.
- In a tick, arrivals join the line, running transactions take their steps, those that are due
  expire, whoever that unblocks takes a step, overload is shed, and then the line is admitted, one
  at a time. Any number may run at once: only locks make them wait.
- Transactions may commit in another order than they arrived, even with `--overtakes 0`.
- Being admitted before an earlier arrival is overtaking even if that one is admitted in the same
  tick. So `--soonest-first` changes nothing with `--overtakes 0`.
- A step that would pass the clock's last tick is only an error for work that has no deadline.

### Locks and shedding
- A share exactly at the limit doesn't exceed it. With no locks held, it's never exceeded. A key that
  two transactions share counts as two locks. The mean share is weighted by how long each is held.
- Waiters for a lock are served in order, except that a reader who starts to write goes first.
- A deadlock is broken as soon as it closes. Of the rings through a reader that has several writers
  ahead of it, the one through the first of them is taken first.
- The earliest arrival that's running is never shed, though it can expire.
- Shed work gives way: it stays in line while the rival that it was blocked behind is running. When
  everyone is admitted, only deadlocks shed work, and it starts again in the same tick.

### Collisions
- A transaction collides with its rivals, which are those that it can't share the key with when it
  blocks: the holders, and the waiters ahead of it. One that only asks to write the key later isn't
  counted for that wait.
- Each run learns from scratch, and takes an unknown pair of types to collide once in 8 meetings.
- The table of types that collide shows the forecast at the end of the run, and isn't a count. It
  favors recent work and includes those 8 meetings, so a pair that always collides stays short
  of 100, unless a crowd's collisions come only as its meetings end.

### Deadlines
- `--within` doesn't cover a line whose own deadline is past the clock's last tick. That one has no
  deadline, so `--soonest-first` tries it after one whose deadline is the last tick.
- Those that are due in a tick expire together, so none gets a lock that another frees. They're
  printed in order of arrival, and then their locks are passed on in that order. One that's shed too
  late to finish expires in line in that tick: with the others if it was shed before them, or else
  once all of the shedding is over, just before the line is admitted.
- Expiring overtakes nobody, and whoever has expired holds nobody back.
- In the summary, an expired transaction ends when it expired, with its waits up to then. One that
  expires on arrival isn't counted as postponed, and one that's shed too late is counted as shed.
- A deadline on a line that's skipped is enough for the summary to have its `expired` row.

### Records and the database
- `add` and `require` take a missing record as 0. A record that isn't a whole number, or a sum that
  doesn't fit in 64 bits, rolls the transaction back.
- Rollbacks and expiries don't change the exit code.
- A name is unique in a script, and can commit only once in a database. A script that gives a
  committed name other steps is refused before anything runs. Its deadline may differ.
- A run that stops on an error keeps its commits so far. After a disk error, the commits that were
  being saved may or may not be there, and running the script again settles that.
- Damage to the log's last write may look like a crash, and then that write is dropped. Damage that
  has a later write after it stops the command.
- A second `run` on a database that's in use is refused. `show` and `compare --from` only give up if
  the run's checkpoints interrupt them 20 times in a row.
