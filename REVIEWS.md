# Reviews
Each describes the commit that it names. The first one's gap 6 and the finished cursor in its gap 5 have since been mended, and so have the second one's two bugs and its gap 1. The owner accepted the other gaps.

## 2027-01-06, at 73ad731
**No bug was found in the code.** One line of README.md could lose data, and has been corrected.

### What was tried
All of it was from a separate program that added the package with `stet add`.
- README.md's example, which passes as it's written, and a caller's own claim with Text keys and values, which proves.
- 1.2 million random steps against a new model, with 60 keys of text in mixed case and values that can be none. They mixed puts, deletions, ranges, forgetting, nested and stale savepoints, commits applied in shuffled order, and new overlays. Three cursors ran at once, over pages of changing size that sometimes failed or were out of order. Every read, iteration and change set agreed.
- Times, with one thing changed. Pages of 1 to a million entries, over 200,000 forgotten keys with writes and rollbacks between steps, all took about 1 s. A comparison that holds a table of a million entries was as fast as one with a table of one.

### The line in README.md
It said that in SQL a range is `delete … where key >= ? and key < ?`, whichever ends it includes. With the keys 1 to 9, delete [3, 7), put 5 = 55 and forget 4. The change set is right: delete [3, 4), delete (4, 5), put 5 = 55, delete (5, 7). It should leave 4 = 40 and 5 = 55, but applied to SQLite by that statement it deleted both. A user who only ever writes ranges such as [3, 7) wouldn't expect the other kinds.

### Known gaps that could hurt a user, for the owner to decide
README.md or NOTES.md names each of these, and each was seen. The worst is first.
1. **Overlays that share an id can lose writes.** Copy an overlay, take a savepoint in each, and put 1 = 10 in the copy. The copy accepts a rollback to the original's savepoint, and the put is gone. A copy can't be given another id. This limit was accepted in an earlier ticket.
2. **A cursor that steps between a commit and applying it goes on showing old rows.** Delete 2, commit, take a step, and then apply the change set. The next step gives (2, 20), which is no longer in the source.
3. **A scan that skips entries hides them without warning, and a range can bring that out.** A scan that uses `>` for every start lists the keys 1 to 9 correctly. After deleting [3, 7), iteration gives 1, 2, 8 and 9, without 7, though the caller never asked for an `:including` start.
4. **With your own `<` on floats, a NaN takes another key's place.** Put 1.0 = 10 and then NaN = 99, and the change set is just put NaN = 99. `ascending` is written to panic there.
5. **Plain deletions are walked again.** Taking 10,000 entries with a new cursor and a `delete` for each took 7 s, and 20,000 took 30 s. That was accepted in an earlier ticket. One cursor also does it once it has returned none: with the last 40,000 keys deleted and pages of 100, asking again takes 401 scans every time.
6. **`scan` can be given an empty range,** so one that slices between the two ends has to allow for that. Iterating over [7, 3) passes it on as it is. Iterating over [1, 2] ends by asking for (2, 2], which NOTES.md doesn't mention.

### What README.md called proved
Each of these slips was made in a copy of `Cursor.next`. Every claim was still proved, and the tests caught each one. README.md now says that these are only tested.
- After a page is refused as out of order, the next step skips to that page's last key.
- A refused page is taken for the end of the range, with no `ScanOutOfOrder`.
- A step scans the source after a deleted range that ends just at the cursor's included end.

Also, the limit on a cursor's page is only claimed between steps, and a caller's own claim only checks the package's claims that it relies on.

## 2027-01-06, at 591e0bd
**The package gave no wrong answer.** There are two bugs in what README.md tells a caller to do, and neither has been mended. This review didn't check what's called proved.

### Bugs, worst first
1. **README.md's advice on draining a range deletes the keys before that range.** Costs says, "to drain a range, keep one cursor, or delete from the open start as `take_first` does."
   - Input: the source has "account/ann", "job/1", "job/2" and "zoom". Take each entry with a new cursor over ["job/", "job0"), and delete from the open start up to and including its key.
   - Right answer: "account/ann" and "zoom" are left, since neither is in the range.
   - What happened: only "zoom" is left, with no warning. The package did as it was told, but the advice is only safe if nothing comes before the range, and README.md doesn't say so.
2. **The example's loop takes minutes to apply a change set with many ranges.** demo/main.stet has the same loop.
   - Input: a SortedMap has 10,000 keys that begin with "2025/" and a million that begin with "2026/". Delete ["2025/", "2026/"), put those 10,000 keys again, and apply the commit as README.md does. That one range has become 10,001.
   - Right answer: well under a second, since only 10,000 keys change. Another loop applied the same change set in 48 ms.
   - What happened: the result was right, but took 149 s, from `stet build`.

### Gaps that could hurt a user, for the owner to decide
These are in addition to the six above, and each was seen.
1. **In a development build, one large pending value slows iteration over the keys before it.** The source has the keys 0 to 499,999, in pages of 100. Put a list of 10,000 short texts at 500,000, and ask for the entries in [0, 500000). Under `stet run` that took 158 s, against 0.09 s with the put at -1. `stet run --wasm` slows in the same way. It isn't counted as a bug, since `stet build`, `stet run --js` and the native, JavaScript and Wasm releases showed no such difference.
2. **Code that looks for `:delete` can miss even a plain deletion.** Delete "job/1", and then ("job/1", "job/2"]. They become one range, so `change is :delete(_)` matches nothing in the commit. README.md warns about such code, and the last ticket accepted that.

### What was tried
The package's own tests pass as JavaScript and as Wasm (which leaves out 14), and so does `stet release`. The rest was from separate programs that added the package, and found nothing but the above.
- Every series of four puts, deletions, forgotten keys and ranges over four keys, with every kind of end (75 million). Each change set was exactly a new model's, and rolling back the last step restored the one before it. Each of the 2,182 states was iterated over every range, at three page sizes, with scans that respect or ignore the end.
- A million mixes of a deleted range, puts at its edges, a cursor's range and a page size. At most one scan ever returned a key in the deleted range.
- 100,000 random stacks of three overlays, each the source of the next, read through and then committed into one another.
- Keys that are optional, Bools, bytes, the extreme Ints, and text that's empty or has a NUL or an emoji. A NaN in a record, tuple, list or array panics, as it should. These ran natively and as JavaScript.
- A scan that waits, with a deadline that keeps cutting its step short. It got through 4,999 deletions in 50 pages of 100.
- Times with one large pending value, for ten kinds of key and as many of value, and with the overlay in a record, frozen, shared or read by three tasks at once.
