# Notes

## Open questions
None.

## Rules that must always hold
1. My source is never changed behind my back. Only I change it, by applying a change set.
2. Applying the change set gives me what I'd get by making the surviving writes directly, in order. No two of its entries cover the same key, so I can apply them in any order.
3. A read shows me what the source would hold after that commit, and iteration shows me exactly those entries, each once and in key order. A cursor's step gives me the first of them in the rest of its range, whatever failed before it, and even after it has given none.
4. Forgetting a key leaves none of my earlier writes surviving for it, so no entry of the change set covers it, and reading it gives what my lookup does. A read, iteration and a commit give what they did for every other key.
5. Rolling back gives me exactly the view and the change set that I had at the savepoint, even for a key that I've forgotten since, and releasing one loses none of my writes.
6. A stale savepoint is refused, and nothing changes. One from an overlay with another id is stale.
7. Memory grows with my writes and the keys that I forget, and not with the source, with how much of it I read or with how many keys a range hides. A cursor holds no more of the source than one page.
8. My scan is never given an empty range.
9. The documentation's examples run as shown, and change no key outside the range or the change set that they're given.

## Other rules
- A commit never reads the source, so it may put a value that the source already has.
- A commit is allowed while savepoints are open, and keeps their writes.
- A write replaces a key's spelling as well as its value, so iteration and the change set show the last spelling that was written. There's no "delete, then put" change: ignoring case, deleting "bob" and putting "Bob" becomes one put.
- A range from a key to itself is spelled as its start is. The pending change of a key in a deleted range is spelled as I asked.
- Opening or releasing a savepoint, a refused rollback, deleting an empty range, or forgetting a key with no pending change doesn't make a step that failed or gave none start again.
- An end that would panic as a written key panics even if its range is empty. So does a key that I forget, even if it has no pending change.
- Iteration only goes forward, in the comparison's order.
- A copy of an overlay is independent, and starts with the same savepoints open.
