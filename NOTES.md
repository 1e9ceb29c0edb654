# Notes

## Open questions about the spec
- **Does the limit also hold back work that was shed?** The spec says "nothing new". Here nothing
  at all is admitted over the limit, since a restart adds as much load as an arrival does.
- **Does a shed transaction's count of overtakes start again?** Here it doesn't. The set number
  covers all of its stays in line together.
- **What are the limit and the set number?** The spec gives neither, so both are options.
- **Does `show` count as reporting a commit?** Here only `run` reports one. During a run, or after
  one that was killed or had a disk error, `show` and `compare --from` can see one tick's commits
  that aren't synced yet. A power loss before the next `run` may then undo them, all together.
  The alternative is for them to recover the log as `run` does, but they'd then need to write to the
  database, and would be refused during a run.
- **Should a log that was cut short be refused?** Here it can't be told from a crash, so a copy that
  didn't finish opens without its later commits, however many. The alternative is to keep the
  number of commits in another file.

## Rules that must always hold
1. Nothing is admitted while the share of locks held by blocked transactions is over its limit.
2. Nobody in line is overtaken more than the set number of times.
3. Work that is shed leaves no writes behind, and keeps its original place in line.
4. A commit that was reported survives a crash, and no transaction is ever saved in part or twice.
5. Transactions don't see or spoil each other's unfinished work: the outcome is the same as if they
   had run one at a time, in the order that they ended.
6. Every transaction ends. Nobody waits forever, in line or for a lock.

## Other rules that a user would notice
- To overtake is to be admitted while an earlier arrival waits in line. Transactions may commit in
  another order than they arrived, even with `--overtakes 0`.
- A script's lines may be in any order. Arrivals at the same tick keep the script's order.
- In a tick, arrivals join the line, running transactions take their steps, overload is shed, and
  then the line is admitted, one at a time. Any number may run at once: only locks make them wait.
- A share exactly at the limit doesn't exceed it. With no locks held, it's never exceeded. A key that
  two transactions share counts as two locks. The mean share is weighted by how long each is held.
- Waiters for a lock are served in order, except that a reader who starts to write goes first.
- Only the first 64 in line are considered for admission.
- The earliest arrival that's running is never shed. Shed work stays in line while the rival that it
  was blocked behind is running.
- Each run learns from scratch, and takes an unknown pair of types to collide once in 8 meetings. So
  even harmless work starts nine at a time, and a type should be shared by many transactions.
- The table of types that collide shows the forecast at the end of the run, and isn't a count. It
  favors recent work and includes those 8 meetings, so a pair that always collides stays short
  of 100.
- When everyone is admitted, only deadlocks shed work, and it starts again in the same tick.
- `add` and `require` take a missing record as 0. A record that isn't a whole number, or a sum that
  doesn't fit in 64 bits, rolls the transaction back. A rollback doesn't change the exit code.
- A name is unique in a script, and can commit only once in a database. A script that gives a
  committed name other steps is refused before anything runs. One that rolled back is tried again.
- A run that stops on an error keeps its commits so far. After a disk error, the commits that were
  being saved may or may not be there, and running the script again settles that.
- Damage to the log's last write may look like a crash, and then that write is dropped. Damage that
  has a later write after it stops the command.
- A second `run` on a database that's in use is refused. `show` and `compare --from` only give up if
  the run's checkpoints interrupt them 20 times in a row.
