# Notes

## Open questions about the spec
- **Does the limit also hold back work that was shed?** The spec says "nothing new". Here nothing
  at all is admitted over the limit, since a restart adds as much load as an arrival does.
- **Does a shed transaction's count of overtakes start again?** Here it doesn't. The set number
  covers all of its stays in line together.
- **What are the limit and the set number?** The spec gives neither, so both are options.

## Rules that must always hold
1. Nothing is admitted while the share of locks held by blocked transactions is over its limit.
2. Nobody in line is overtaken more than the set number of times.
3. Work that is shed leaves no writes behind, and keeps its original place in line.
4. A commit that was reported survives a crash, and no transaction is ever saved in part or twice.
5. Transactions don't see or spoil each other's unfinished work: the outcome is the same as if they
   had run one at a time, in the order that they ended.
6. Every transaction ends. Nobody waits forever, in line or for a lock.
