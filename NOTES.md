# Notes

## Open questions
None.

## Rules that must always hold
1. My source is never changed behind my back. Only I change it, by applying a change set.
2. Applying the change set gives me what I'd get by making the surviving writes directly, in order, and it names no key twice.
3. A read shows me what the source would hold after that commit.
4. Iteration shows me exactly those entries, each once and in key order. A cursor's step gives me the first entry that the overlay shows now in the rest of its range, whatever failed before it.
5. Rolling back gives me exactly what I saw at the savepoint, and releasing one loses none of my writes.
6. A stale savepoint is refused, and nothing changes. One from an overlay with another id is stale.
7. Memory grows with my writes, and not with the source or with how much of it I read. A cursor holds no more of the source than one page.

## Other rules
- "Net" means each key's last surviving write. A commit never reads the source, so it may delete a key that the source lacks, or put a value that it already has.
- Keys that tie under the comparison are one key. A write replaces its spelling as well as its value, so iteration and the change set show the last spelling that was written. There's no "delete, then put" change: ignoring case, deleting "bob" and putting "Bob" becomes one put.
- A commit is allowed while savepoints are open, and keeps their writes.
- A cursor that has returned none, or has failed, stays just after the last entry that it returned, and can be asked again.
- Opening or releasing a savepoint, or a refused rollback, doesn't make a failed step start again.
- A range whose start is after its end is empty. `scan` is still given it.
- Iteration only goes forward, in the comparison's order.
- A copy of an overlay is independent, and starts with the same savepoints open.
