# pileup

A locking record engine that measures how much of its work is blocked, and decides which
transactions to admit, postpone or shed during a rush.
