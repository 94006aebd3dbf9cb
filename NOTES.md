# Notes

## Open questions
- **Is a savepoint from another overlay "stale"?** It isn't detected. Telling two overlays apart would take a clock or random numbers, which SPEC.md doesn't call for. So an overlay can be used again after a commit or a discard, and then it does refuse every earlier savepoint.
- **Does "net" mean that a write which leaves the source as it is gets dropped?** It's read as "the last surviving write of each key". Committing never reads the source, so the change set may delete a key that the source lacks, or put a value that it already has.

## Rules that must always hold
1. My source is never changed behind my back. Only I change it, by applying a change set.
2. Applying the change set gives me what I'd get by making the surviving writes directly, in order, and it names no key twice.
3. A read shows me what the source would hold after that commit.
4. Iteration shows me exactly those entries, each once and in key order.
5. Rolling back gives me exactly what I saw at the savepoint, and releasing one loses none of my writes.
6. A stale savepoint is refused, and nothing changes.
7. Memory grows with my writes, and not with the source or with how much of it I read.

## Other rules
- Keys that tie under the comparison are one key. A write replaces its spelling as well as its value, so iteration and the change set show the last spelling that was written. They match the source's exactly if it does the same.
- A commit is allowed while savepoints are open, and keeps their writes.
- A cursor that has returned none, or has failed, stays just after the last entry that it returned, and can be asked again.
- A range whose start is after its end is empty.
- Iteration only goes forward, in the comparison's order.
- A copy of an overlay is independent, and starts with the same savepoints open.
