# Notes

## Open questions about the spec
- **What is a "load"?** It's taken to be a weight in whole kilograms, and not a description.
- **How does a damaged log get back into service?** The spec only says to report the damage. So
  nothing is repaired or skipped, and no more lifts are taken until someone restores the file or
  moves it aside.
- **May a lift whose caller heard a failure turn up later?** Its batch is cut off the file before
  the caller is told. Only where that can't be done is the caller told that the lift "may have been
  saved", and recovery then keeps all of that batch or none.

## Rules that must always hold
1. I'm never told that my lift is saved until it has been synced to the disk.
2. A lift that was confirmed is always there afterward, unchanged and at the position that I was
   given, whenever the process is killed or the power fails.
3. Positions count up from 1 with no gaps, and no two confirmed lifts share one.
4. If a sync fails, nobody in that batch hears success, and nothing more is committed until
   recovery has run.
5. Recovery drops only what nobody was told was saved, and never leaves part of a batch.
6. If confirmed history is damaged or missing, I'm told where, and the file is left as it is.
7. Lifts that are waiting at the same time share one sync.
