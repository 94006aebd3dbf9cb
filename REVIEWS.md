# Reviews

## 2027-01-06, at 73ad731
**No bug was found in the code.** One line of README.md could lose data, and has been corrected.

### What was tried
All of it was from a separate program that added the package with `stet add`.
- README.md's example, which passes as it's written, and a caller's own claim with Text keys and values, which proves.
- 1.2 million random steps against a new model, with 60 keys of text in mixed case and values that can be none. They mixed puts, deletions, ranges, forgetting, nested and stale savepoints, commits applied in shuffled order, and new overlays. Three cursors ran at once, over pages of changing size that sometimes failed or were out of order. Every read, iteration and change set agreed.
- Times, with one thing changed. Pages of 1 to a million entries, over 200,000 forgotten keys with writes and rollbacks between steps, all took about 1 s. A comparison that holds a table of a million entries was as fast as one with a table of one.

### The line in README.md
It said that in SQL a range is `delete … where key >= ? and key < ?`, whichever ends it includes. With the keys 1 to 9, delete [3, 7), put 5 = 55 and forget 4. The change set is right: delete [3, 4), delete (4, 5), put 5 = 55, delete (5, 7). It should leave 4 = 40 and 5 = 55, but applied to SQLite by that statement it deleted both. A user who only ever writes ranges such as [3, 7) wouldn't expect the other kinds.

### Known gaps that could hurt a user, for the owner to decide
README.md or NOTES.md names each of these, and each was seen. The worst is first.
1. **Overlays that share an id can lose writes.** Copy an overlay, take a savepoint in each, and put 1 = 10 in the copy. The copy accepts a rollback to the original's savepoint, and the put is gone. A copy can't be given another id. This limit was accepted in an earlier ticket.
2. **A cursor that steps between a commit and applying it goes on showing old rows.** Delete 2, commit, take a step, and then apply the change set. The next step gives (2, 20), which is no longer in the source.
3. **A scan that skips entries hides them without warning, and a range can bring that out.** A scan that uses `>` for every start lists the keys 1 to 9 correctly. After deleting [3, 7), iteration gives 1, 2, 8 and 9, without 7, though the caller never asked for an `:including` start.
4. **With your own `<` on floats, a NaN takes another key's place.** Put 1.0 = 10 and then NaN = 99, and the change set is just put NaN = 99. `ascending` is written to panic there.
5. **Plain deletions are walked again.** Taking 10,000 entries with a new cursor and a `delete` for each took 7 s, and 20,000 took 30 s. That was accepted in an earlier ticket. One cursor also does it once it has returned none: with the last 40,000 keys deleted and pages of 100, asking again takes 401 scans every time.
6. **`scan` can be given an empty range,** so one that slices between the two ends has to allow for that. Iterating over [7, 3) passes it on as it is. Iterating over [1, 2] ends by asking for (2, 2], which NOTES.md doesn't mention.

### What README.md called proved
Each of these slips was made in a copy of `Cursor.next`. Every claim was still proved, and the tests caught each one. README.md now says that these are only tested.
- After a page is refused as out of order, the next step skips to that page's last key.
- A refused page is taken for the end of the range, with no `ScanOutOfOrder`.
- A step scans the source after a deleted range that ends just at the cursor's included end.

Also, the limit on a cursor's page is only claimed between steps, and a caller's own claim only checks the package's claims that it relies on.
