# Reviews
## 2027-01-08, at ed55ca6
I found no bug in the library's calls, and one in the example that README.md offers for saving.

### Bug
**One changed byte in the weekly demo's file shows the wrong session, with no warning.** This is demo/weekly.stet, which README.md prints under "Saving and loading".
- Input: run it three times in an empty folder. In campaign.save, which then has 147 bytes, change the byte at offset 6 from 0 to 1. Run it again.
- Right answer: refuse the file and leave it alone. NOTES.md says that a save with one byte changed is always refused (rule 8), and that an old bookmark never shows some other moment after loading (rule 9). This file is the save that a group keeps and passes around.
- What it did: printed treasures 2, 2, 3 and 4 in place of 1, 2, 3 and 4, saved over the file, and exited with 0. Offsets 7 and 8 do the same for the other two sessions. With a 6 at offset 6, it saves over the file and then fails for a missing bookmark. The changes that I tried at every other offset were refused, so `History.load` itself missed none.

### For the owner to decide
README.md or NOTES.md names each of these gaps, so I don't count them as bugs.
1. **A collection can stop a sheet from being put back.** The hero has (10, a link to a potion) at A. Set him to (3, 0), and collect keeping A. Putting him back to A is refused as `dangling_link`, though the potion is still stored, and the same call works just before the collection. So it's refused for any sheet that has since used up an item, once there's been a collection. It's also refused from the past, for a later bookmark at which he holds a newer item. Should the item come back too? (The first open question in NOTES.md.)
2. **Putting back isn't quick on a visit to the past.** Set up the ticket's case 8. Then 10,000 times, return to A and put one object back to the last bookmark. That took 48 s, or 5 ms each. Coming forward again, putting it back to A and marking took 2 ms in all. (The second open question.)
3. **Going back and writing, over and over with no collection, takes quadratic time.** Mark A, with just a root. Then repeat: return to A, set one field to a new number, and mark. 100,000 rounds took 10 s, and 300,000 took 92 s. Undoing 100,000 moves one at a time, and marking after each, took 22 s.
4. **A refused `put_back` can be slow.** With a million changes to one of the object's fields, 1,000 refusals for a dangling link took 5 s.
5. **A forged save can load and then never take another bookmark.** Give an empty history's save the next serial 2^63 - 1, and a new checksum. Every `mark` is refused as `full`, even after collecting, saving and loading. Is that "a working history" (rule 8)?

I also saw two gaps that the owner has already accepted. An id handed out after a save names a different object in the loaded history. And README.md's list of 100,000 that's entered anywhere is large: its save is 968 MB, and collecting, saving and loading it peaked at 3 GB.

### What else I tried
- 67,000 random histories, 154 million steps in all, beside a new model that copies each moment. They had up to 4,000 steps, with busy fields, wide and empty objects, repeated links and runs of returns. A twin used `set` in place of `put_back`, and was saved and loaded at random. Values, refusals, survivors, ids and log sizes all agreed.
- tests/forging.tests, for four minutes.
- Extreme ids, bookmarks and field numbers, a root with no fields, values written as no bytes, a save twice over, and a save inside a save.
- Collecting, saving and loading maps with one-way streets or an object for each exit, random graphs, one-way rings, trees and queues. They had up to a million objects and a million kept moments, and no collection took over 4 s.
- Both of README.md's programs, in a new project after `stet add`. The weekly demo refuses its file cut to any length, and saves through a symbolic link.

## 2027-01-08, second review, at 7c18d2a
I found no wrong answer or panic in the library, and one slow case that README.md rules out. The code hasn't changed since the review above, so its bug and questions still stand.

### Bug
**Adding one entry to the front of a list makes the next `collect` take time for the whole list.** It's minor, since it only hurts a program that collects often.
- Input: the root's one field holds a singly linked list of 1,000,000 objects. Mark, and collect keeping that bookmark. Then 500 times: create an entry that links to the head, put it in the root's field, mark, and call `collect(bookmarks())`.
- Right answer: a few milliseconds in all. Each round logs one change, frees nothing and drops no moment. README.md says that "two things make `collect` take time for the whole heap", and this is neither. The same rounds at the list's other end take 3 ms.
- What it did: took 82 s, or 0.16 s for each collection. The counts of objects and log entries were right.

### For the owner to decide
README.md names the first two gaps, but its examples don't suggest these inputs.
1. **Reordering a dungeon's levels makes one collection take about two minutes.** Make 3,000 levels of 100 rooms. Each room links to the next two in its level, each level's last room to the next level's first, and the root to the very first room. 15,000 times, move a random level to a random place in the order, and mark. Collecting with all those moments kept took 88 s and 126 s in two runs, for just 44,982 log entries. With 1,500 moves it took 10 s, so the time grows with objects times moments. If each room links to the next and to its level's first instead, the 15,000 take 0.25 s. Is that close enough to SPEC.md's "without rebuilding each version separately"?
2. **A link to the selected item can make a collection take gigabytes.** A bag lists 100,000 items. At a random half of 100,000 kept moments, the root's first field holds the bag. Collecting that takes 0.05 s and 38 MB. Now, at just those moments, let the root's second field link to an item too: item i at moment i. All the items still exist at exactly the same moments, but it takes 3 s and 1.6 GB. With 200,000 of each it takes 11 s and 6.3 GB. With 300,000 items and only 20,000 moments it takes 115 MB.
3. **Two runs of the weekly demo at once lose a session.** Both exit with 0, but only one of their sessions is saved. That happened in 91 of 100 tries. A short example may fairly leave this out, but README.md doesn't warn of it.

### What else I tried
- Repeated collections of larger heaps: 8,292 collections in 298 histories, of which 36 had 40,000 to 76,000 objects. They were rotating trees, reordered levels and random graphs, with returns, putting back and reloading in between. After each, I traced every kept moment of a copy from before it. The objects, values, log size and number of saved values all agreed.
- The times of second and later collections, and of saving and loading, when up to 300,000 objects come and go together. None of those took much over a second, apart from the first collection after a load.
- 45,000 collections of 100,000 links each, which is enough to use up the collector's 32-bit ranks.
- A field type with nested lists, records, optional ids, Frozen lists, Decimals and a bookmark, in an outside project. Its `stet test`, `stet prove deps` and `stet release` pass, as does the package's own `stet release`. The compiler refuses a field type with its own `==`.
- The package from before this ticket (7255d7b). Its weekly save still loads, and the benchmark prints the same answers now, and no slower.
- The weekly demo with a folder or a broken link in place of its file. It refuses both.
