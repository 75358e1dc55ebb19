# Reviews
## 2027-01-08, at ed55ca6
I found no bug in the library's calls, and one in the example that README.md offers for saving.

### Bug
**One changed byte in the weekly demo's file shows the wrong session, with no warning.** This is demo/weekly.stet, which README.md prints under "Saving and loading".
- Input: run it three times in an empty folder. In campaign.save, which then has 147 bytes, change the byte at offset 6 from 0 to 1. Run it again.
- Right answer: refuse the file and leave it alone. NOTES.md says that a save with one byte changed is always refused (rule 8), and that an old bookmark never shows some other moment after loading (rule 9). This file is the save that a group keeps and passes around.
- What it did: printed treasures 2, 2, 3 and 4 in place of 1, 2, 3 and 4, saved over the file, and exited with 0. Offsets 7 and 8 do the same for the other two sessions. With a 6 at offset 6, it saves over the file and then fails for a missing bookmark. The changes that I tried at every other offset were refused, so `History.load` itself missed none.

### For the owner to decide
README.md or NOTES.md names each of these gaps, so I don't count them as bugs.
1. **A collection can stop a sheet from being put back.** The hero has (10, a link to a potion) at A. Set him to (3, 0), and collect keeping A. Putting him back to A is refused as `dangling_link`, though the potion is still stored, and the same call works just before the collection. So it's refused for any sheet that has since used up an item, once there's been a collection. It's also refused from the past, for a later bookmark at which he holds a newer item. Should the item come back too? (The first open question in NOTES.md.)
2. **Putting back isn't quick on a visit to the past.** Set up the ticket's case 8. Then 10,000 times, return to A and put one object back to the last bookmark. That took 48 s, or 5 ms each. Coming forward again, putting it back to A and marking took 2 ms in all. (The second open question.)
3. **Going back and writing, over and over with no collection, takes quadratic time.** Mark A, with just a root. Then repeat: return to A, set one field to a new number, and mark. 100,000 rounds took 10 s, and 300,000 took 92 s. Undoing 100,000 moves one at a time, and marking after each, took 22 s.
4. **A refused `put_back` can be slow.** With a million changes to one of the object's fields, 1,000 refusals for a dangling link took 5 s.
5. **A forged save can load and then never take another bookmark.** Give an empty history's save the next serial 2^63 - 1, and a new checksum. Every `mark` is refused as `full`, even after collecting, saving and loading. Is that "a working history" (rule 8)?

I also saw two gaps that the owner has already accepted. An id handed out after a save names a different object in the loaded history. And README.md's list of 100,000 that's entered anywhere is large: its save is 968 MB, and collecting, saving and loading it peaked at 3 GB.

### What else I tried
- 67,000 random histories, 154 million steps in all, beside a new model that copies each moment. They had up to 4,000 steps, with busy fields, wide and empty objects, repeated links and runs of returns. A twin used `set` in place of `put_back`, and was saved and loaded at random. Values, refusals, survivors, ids and log sizes all agreed.
- tests/forging.tests, for four minutes.
- Extreme ids, bookmarks and field numbers, a root with no fields, values written as no bytes, a save twice over, and a save inside a save.
- Collecting, saving and loading maps with one-way streets or an object for each exit, random graphs, one-way rings, trees and queues. They had up to a million objects and a million kept moments, and no collection took over 4 s.
- Both of README.md's programs, in a new project after `stet add`. The weekly demo refuses its file cut to any length, and saves through a symbolic link.
