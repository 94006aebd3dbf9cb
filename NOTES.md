# Notes

## Open questions
1. Should `:delete` be renamed, so that no old code can miss a deleted range? A `match` that lists the kinds of change stops compiling, and so does `change.key()`. But code that picks out `:delete` with `is`, or has an `else` arm, still compiles and passes over a range, and Stet can't refuse that while the case keeps its name. A new name would also break code that only builds or compares changes, and change how they print and are saved. So the name stays, and README.md says what to look for before deleting a first range.

## Rules that must always hold
1. My source is never changed behind my back. Only I change it, by applying a change set.
2. Applying the change set gives me what I'd get by making the surviving writes directly, in order. No two of its entries cover the same key, so I can apply them in any order.
3. A read shows me what the source would hold after that commit.
4. Iteration shows me exactly those entries, each once and in key order. A cursor's step gives me the first entry that the overlay shows now in the rest of its range, whatever failed before it.
5. Rolling back gives me exactly the view and the change set that I had at the savepoint, and releasing one loses none of my writes.
6. A stale savepoint is refused, and nothing changes. One from an overlay with another id is stale.
7. Memory grows with my writes, and not with the source, with how much of it I read or with how many keys a range hides. A cursor holds no more of the source than one page.

## Other rules
- "Net" means each key's last surviving write. A commit never reads the source, so it may delete a key that the source lacks, or put a value that it already has.
- Keys that tie under the comparison are one key. A write replaces its spelling as well as its value, so iteration and the change set show the last spelling that was written. There's no "delete, then put" change: ignoring case, deleting "bob" and putting "Bob" becomes one put.
- A range from a key to itself is a plain deletion, spelled as its start is.
- If I ask what a commit would do to a key in a deleted range, I get a plain deletion, spelled as I asked.
- A commit is allowed while savepoints are open, and keeps their writes.
- A cursor that has returned none, or has failed, stays just after the last entry that it returned, and can be asked again.
- Opening or releasing a savepoint, a refused rollback, or deleting an empty range doesn't make a failed step start again.
- If I iterate over an empty range, `scan` is still given it, unless it starts in a deleted range.
- An end that would panic as a written key panics even if its range is empty.
- Iteration only goes forward, in the comparison's order.
- A copy of an overlay is independent, and starts with the same savepoints open.
