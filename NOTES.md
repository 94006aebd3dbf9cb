# Notes

## Open questions
- **Is a savepoint from another overlay "stale"?** It isn't detected. Telling two overlays apart would take a clock or random numbers, which SPEC.md doesn't call for. So an overlay can be used again after a commit or a discard, and then it does refuse every earlier savepoint.
- **Does "net" mean that a write which leaves the source as it is gets dropped?** It's read as "the last surviving write of each key". Committing never reads the source, so the change set may delete a key that the source lacks, or put a value that it already has.

## Rules that must always hold
1. My source is never changed behind my back. Only I change it, by applying a change set.
2. Applying the change set gives me what I'd get by making the surviving writes directly, in order, and it names no key twice.
3. A read shows me what the source would hold after that commit.
4. Iteration shows me exactly those entries, each once and in key order.
5. Rolling back gives me exactly what I saw at the savepoint, and releasing one loses none of my writes.
6. A stale savepoint is refused, and nothing changes.
7. Memory grows with my writes, and not with the source or with how much of it I read.
