# Notes
## Open questions
None.

## Rules that must always hold
1. Returning to a kept moment shows exactly the objects and values that it had, however often I've collected or gone back since.
2. After a collection, an object is left only if one kept moment could reach it, by links that all existed at that same moment.
3. Between neighboring kept moments, at most one log entry is left for each field.
4. A link never leads nowhere, and an old reference never shows me some other object.
5. A call that's refused changes nothing.
6. Collecting never rebuilds the kept moments one by one: they share a trace, which may take them a period at a time. A level that's entered at one room, and whose inner links never change, doesn't cost time for each room at each moment. README.md gives the worst case that's left. Saving and loading don't rebuild them either.
7. A loaded history can't be told from the one that was saved, by any calls, and saving changes nothing.
8. Any bytes are either refused or give a working history with no link that leads nowhere. A save that's cut short, added to or has one byte changed is always refused.
9. An id or bookmark from before a save never shows me some other object or moment after loading.
10. A save holds no value that a collection has dropped.
11. Once an object has been put back, it reads exactly as it does at that bookmark, and no other object's field has changed.
12. Putting back never changes what a bookmark shows.
13. The weekly example never shows a wrong session from a damaged file. It refuses one that's cut short, added to or has one byte changed, and leaves it alone.
14. The weekly example never loses the session of a run that succeeded. Runs take turns, and one that was killed blocks no other.

## Other rules
- A moment has what its root reaches. Until a collection, its other objects can still be used.
- Going back and playing on doesn't get slower with the rounds before it, if each round changes only a few fields. README.md says which jumps cost more.
- Collecting after an entry is added to a long list is quick at both ends. README.md says what does take time for the whole heap.
- `log_size` counts as if each return had been carried out at once, even one that a later return canceled.
- An id prints as its slot and generation, as in `#3.0`.
- The list that `collect` takes may be in any order and have repeats. If any bookmark in it was already forgotten, the whole call is refused.
- If a call is wrong in several ways, a missing object is reported first, then a missing field, then a dangling link.
- Putting back reports a missing bookmark first, then an object that's missing at present or at that bookmark, then a dangling link.
- Putting back is refused as a dangling link if the present lacks one of the targets. It never brings a target back.
- As the first change after a return, putting back may pay for that return. A refused one may be as slow as README.md says.
- Putting back is an ordinary change, which counts as setting just the fields that differ. It makes no bookmark, and is quick for a small object, however many others have changed.
- An object's number of fields is fixed when it's created.
- A collection gives back the memory of fields and log entries, though it may keep room for up to a quarter more than are left, for the next ones to use. A freed object's slot, of a few dozen bytes, is kept for the next object that's created, and a few bytes of each forgotten bookmark for the next ones.
- A collection's memory may grow with objects times kept moments. README.md names the shapes.
- Bytes that end inside a save's signature aren't a save. Those that end anywhere after it are damaged.
- A later format is reported as such even if the rest is damaged, since only a later package could tell.
- A forged save can claim that nearly all of the 2^63 bookmarks have been handed out. Once they have, `mark` is refused as full. That still counts as a working history (rule 8).
