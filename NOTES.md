# Notes
## Rules that must always hold
1. Returning to a kept moment shows exactly the objects and values that it had, however often I've collected, gone back or put an object back since.
2. After a collection, an object is left only if one kept moment could reach it, by links that all existed at that same moment.
3. Between neighboring kept moments, at most one log entry is left for each field.
4. A link never leads nowhere. An old id or bookmark never shows me some other object or moment, even after loading a save that was made since.
5. A call that's refused changes nothing.
6. Collecting, saving and loading never rebuild the kept moments one by one. In a collection they share a trace, which may take them a period at a time. A level that's entered at one room, and whose inner links never change, doesn't cost time for each room at each moment. README.md gives the worst case that's left.
7. A loaded history can't be told from the one that was saved, by any calls, and saving changes nothing.
8. Any bytes are either refused or give a working history. A save or a weekly example's file that's cut short, added to or has one byte changed is always refused, and the example leaves such a file alone.
9. A save holds no value that a collection has dropped.
10. Once an object has been put back, it reads exactly as it does at that bookmark, and no other object's field has changed.
11. The weekly example never loses the session of a run that succeeded. Runs take turns, and one that was killed blocks no other.

## Other rules
- `log_size` counts as if each return had been carried out at once, even one that a later return canceled.
- An id prints as its slot and generation, as in `#3.0`.
- The list that `collect` takes may be in any order and have repeats. If any bookmark in it was already forgotten, the whole call is refused.
- If a call is wrong in several ways, a missing bookmark is reported first, then a missing object, then a missing field, then a dangling link.
- A collection gives back the memory of fields and log entries, though it may keep room for up to a quarter more than are left, for the next ones to use. A freed object's slot, of a few dozen bytes, is kept for the next object that's created, and a few bytes of each forgotten bookmark for the next ones.
- Bytes that end inside a save's signature aren't a save. Those that end anywhere after it are damaged.
- A forged save can claim that nearly all of the 2^63 bookmarks have been handed out. Once they have, `mark` is refused as full. That still counts as a working history (rule 8).
