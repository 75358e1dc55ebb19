# undoheap
A heap of linked objects with undo, and a collector for its history. It stores the present objects and a log of overwritten fields. You say which moments still matter, and it merges the changes between them and frees every object that none of them can reach. A history can be saved as bytes, and loaded in a later run.

To add it to a Stet program, run `stet add DIR local/undoheap`, where DIR is this folder. Then:

```stet
import local/undoheap { History, Linked, ObjectId }

// Choose what a field can hold, and say where its links are.
type Field = nothing | text(Text) | link(ObjectId)

Field is Linked {
  fn each_link(self, visit: fn(ObjectId)) {
    match self {
      :nothing | :text(_) => {}
      :link(target) => visit(target)
    }
  }
}

fn main() {
  var history = History<Field>.new([:nothing])  // The root has one field: what the hero holds.
  hero = history.root()

  torch = history.create([:text("torch")])
  history.set(hero, 0, :link(torch))
  session_end = history.mark()

  history.set(hero, 0, :link(history.create([:text("potion")])))
  _ = history.mark()
  history.set(hero, 0, :nothing)

  history.collect([session_end])  // Neither that moment nor the present has the potion.
  Console.print("{history.object_count} objects")  // 2 objects

  history.return_to(session_end)
  Console.print("{history.get(torch, 0)}")  // text("torch")
}
```

demo/main.stet is a slightly larger program to start from.

| Call | What it does |
|-|-|
| `History.new(values)`, `root()` | Starts a history with a root object, and returns that object's id. |
| `create(values)` | Makes an object with one field for each value. |
| `get(id, field)`, `set(id, field, value)` | Reads or writes a field. They're numbered from 0. |
| `has(id)`, `field_count(id)` | Says whether an object exists at present, and how many fields it has. |
| `mark()` | Gives the present a bookmark. It's cheap enough to call after every move. |
| `return_to(bookmark)` | Makes the present what it was then. Later bookmarks stay valid, so this is redo too. Changes since the last `mark` are lost. |
| `put_back(id, bookmark)` | Gives one object's fields the values that they have at that bookmark, which may be earlier or later. It's as if you had set just those that differ, so it makes no bookmark and changes no other object. |
| `collect(bookmarks)` | Keeps the present and those moments, and forgets the other bookmarks. |
| `bookmarks()`, `object_count`, `log_size()` | Says what's stored. The log's size includes the values that going back has overwritten. |
| `save(write_value)`, `History.load(saved, read_value)` | Turns a history into bytes, and back. |

A call fails with a `Problem` if it names an object, a field or a bookmark that isn't there, or would store a link to an object that isn't.

- Only links keep an object alive. An id in a variable of yours doesn't, and nor does one that `each_link` leaves out.
- After a collection, an object exists only at the moments that could reach it. To bring back one from an old session, go there, read its fields, and create a copy.
- `put_back` reports a missing bookmark first, and then an object that's missing at present or at that bookmark. It fails with `dangling_link`, and changes no field, if the object then linked to one that doesn't exist at present, such as an item that was dropped before the last collection.
- Ids and bookmarks belong to the History that made them. Using them with another one isn't detected, and may give you a different object or moment. A copy of a History counts as another one for whatever is made after the copying.
- A field's type has to be usable as a Map's key, so that merging equal values loses nothing. Store a float as its `bits()`.

## Saving and loading
You handle the disk, and say how a value becomes bytes and comes back. Ids and bookmarks are `Bytes`, so `bytes.encode` and `bytes.try_decode` work on them, alone or inside your own types. Each run of this program, which is demo/weekly.stet, carries on from the last:

```stet
import bytes { Bytes }
import crc { crc32 }
import io
import local/undoheap { Bookmark, History, Linked, ObjectId }

type Field = nothing | text(Text) | link(ObjectId)
Field is Bytes

Field is Linked {
  fn each_link(self, visit: fn(ObjectId)) {
    if self is :link(target) { visit(target) }
  }
}

// Put any ids and bookmarks that you store in here. The file's checksum then covers them, and a
// crash can't leave them newer or older than the history.
data Campaign is Bytes { history: List<u8>, endings: List<Bookmark> }

data NotACampaign {}

NotACampaign is Shown {
  fn text(self) -> Text { "the file is damaged, or isn't a campaign" }
}

fn new_campaign() -> (History<Field>, List<Bookmark>) { (History<Field>.new([:nothing]), []) }

fn encode(history: History<Field>, endings: List<Bookmark>) -> List<u8> {
  campaign = Campaign { history: history.save(field => bytes.encode(field)), endings }
  var file = bytes.encode(campaign)
  file.put_le32(crc32(0, file))
  file
}

fn decode(file: [u8]) -> (History<Field>, List<Bookmark>) {
  // The checksum shows a changed byte, and decoding refuses a Campaign that's too short or long.
  end = file.size - 4
  if end < 0 or file.le32(end) != crc32(0, file[..end]) { fail NotACampaign {} }
  campaign = bytes.try_decode<Campaign>(file[..end]) else fail NotACampaign {}
  history = History<Field>.load(campaign.history, written => bytes.try_decode<Field>(written))
  (history, campaign.endings)
}

fn main() {
  var (history, endings) = new_campaign()
  hero = history.root()

  // Other runs wait from the reading until the saving, so that none overwrites this session.
  io.update("campaign.save", saved => {
    (history, endings) = if saved is some(file) { decode(file) } else { new_campaign() }
    history.set(hero, 0, :link(history.create([:text("treasure {endings.size + 1}")])))
    endings.push(history.mark())
    encode(history, endings)
  })

  for ending in endings {
    history.return_to(ending)
    if history.get(hero, 0) is :link(item) { Console.print("{history.get(item, 0)}") }
  }
}
```

- **A save's own checksum doesn't cover what you store beside it.** A damaged id or bookmark may name some other object or moment, so put one checksum around all of it, as the example does. It refuses a file that's cut short, added to or has a byte changed, and leaves it alone. That includes a file from before the example had a checksum.
- **Read, play and save in one turn,** or two runs at once can lose a session. `io.update` makes the second run wait, even if there's no file yet, and a run that's killed gives up its turn. Its closure can't write or print, so for a session that does, hold an `io.lock` on a separate file from before you read until you've saved.
- You can save at any time, and saving changes nothing. The loaded history answers every call as the saved one would have.
- **A loaded history is a copy made at the time of saving.** Ids and bookmarks from before the save work in it. Those that the original handed out after the save don't belong to it: it hands out the same ones again, for other objects and moments, and can't detect a mix-up. So store your ids and bookmarks together with the save that they go with.
- A save has every stored value, even one that no moment shows, but none that a collection has dropped. To get rid of a secret, overwrite it, collect without the moments that show it, and then save.
- An id or a bookmark from made-up bytes is refused as missing if it names nothing.

`load` fails with the first `LoadProblem` that applies:

| Problem | The bytes |
|-|-|
| `not_a_save` | don't begin as a save does. |
| `later_format` | are in a later format than this package knows. |
| `damaged` | were cut short, added to or changed, or are inconsistent. |
| `rejected_value` | have a value for which your `read_value` returns none. |

Bytes that were forged to pass the checksum are refused for one of the last two reasons, or else give a working history in which no link leads nowhere. That doesn't show who wrote them, and your `read_value` has to cope with any bytes.

## How it collects
collecting.stet has these steps, and the modules that they name are in internals/.

1. The oldest moments, as far as this collection keeps all that the last one did, are left alone. The rest are its window (window.stet).
2. Each object counts the links that hold it to the root. Only new objects, and those that lost all such links in the window, need a trace (support.stet). It doesn't go on past objects that new links have held all along (clearing.stet).
3. One trace finds the set of kept moments at which each of those is reachable. A link passes on only the moments at which it existed (tracing.stet).
4. Values that no kept moment shows are dropped, equal neighbors are joined, and objects with an empty set are freed (merging.stet).

## Speed
bench/ plays a long campaign: a million moves among 300,000 objects, with undo, 520 visits to the past and 40 collections. That takes about 0.9 s and 208 MB on one core, most of it waiting for memory. To time five campaigns, run `stet build bench/main.stet && tmp/main 5`.

- `get` and `set` take constant time, apart from the size of the value and, for an object that came and went or is newer than the last collection, a short search.
- `return_to` only notes where you are. The next `set`, `create`, `mark` or `collect` carries the return out. Coming back to a bookmark that's newer than the last collection cancels the visits to older ones.
- That takes time for the fields that have changed since the bookmark, however often each has (outline.stet). Or, if it's quicker, it takes time for those that were changed between this bookmark and that of your last far return, by that return, or since (shortcut.stet). So retrying, undoing or redoing a small move and marking takes a few microseconds, however many rounds came before. A jump past many different fields still pays for each, even if they were all changed back, as does the first far return after collecting or loading. Many returns in a row cost a few readings of the log at most.
- Until then `get` looks in the log, which takes up to about half a microsecond, and each call of `log_size` does the same search as the return, even if you've come back. If you'll read the whole heap in the past, or read it over and over, call `mark` first.
- `put_back` searches only the object's own past. Putting back 10,000 of 500,000 changed objects, and marking after each, takes about 2 ms. A field with 64 or more changes since the bookmark uses an index of the log, as a visit to the past does. Bringing that up to date takes about 4 ms for each million new entries, once. A refused call doesn't do that, so it may read all of the field's newer changes.
- If `put_back` changes a field right after a return, it first carries that return out, just as `set` would.
- `collect` takes time for the changes in its window, and for the objects that it traces. That's about 6 ms in the campaign. A first collection, or one that drops an early moment, has the whole log in its window. If the window would start while an object is away that later came back, it's widened to before that object left.
- Adding an entry to a linked list, at either end or in the middle, only traces the entries near it. So does taking one out. With a list of a million, 500 rounds of adding at the front, marking and collecting take about 15 ms. Many additions at one place now and then trace a longer stretch, which averages out.
- But `collect` traces all that only a changed link held, if that's out of reach at some moment in the window, or is now held by an object that the collector found later, which usually means one further from the root. Taking that list away for one kept moment costs about 0.3 s, once. Moving its middle entry to the front costs about 0.2 s.
- Two other things make `collect` take time for the whole heap. Freeing an object moves the fields of all newer ones, which takes about 25 ms for a million, and more if they have log entries. And loading, or a collection that keeps no bookmark, leaves the next collection to trace everything, with the whole log in its window.

These times for a first `collect` are from test/large.stet:

| History | Objects | Log entries | Moments kept | Time |
|-|-:|-:|-:|-:|
| Ten years of weekly sessions, a million moves | 1,090,001 → 442,273 | 3,914,645 → 539,993 | 1,519 | 0.35 s |
| A list that grows at every moment | 1,000,001 | 999,999 | 1,000,000 | 0.18 s |
| A tile map with doors, entered at a new tile each time | 250,001 | 26,110 | 1,000 | 0.75 s |
| A doubly linked ring, with 20 entries moved at each moment | 20,001 | 119,692 | 1,000 | 0.11 s |
| The same, entered at a new entry each time | 20,001 | 120,667 | 1,000 | 0.6 s |
| A smaller one, with a fixed entrance, reordered many times over | 5,001 | 178,736 | 1,500 | 0.12 s |
| The same, with one entry moved at each moment | 2,001 | 119,880 | 20,000 | 0.07 s |

The trace visits each object once if the links have no cycles, and usually a few times if they do. If it takes more work than that, it folds together the objects that come and go together (folding.stet), and starts over with half the moments at a time. The lists and maps that are tested then cost at most 30 visits for each link that they ever had. A singly linked list of 50,000 takes 0.4 s after 30,000 moves.

A level that's entered at one room, and whose inner links never change, folds into one object, whatever its layout (entrances.stet). test/dungeon.stet moves one of 3,000 levels of 100 rooms at each of 15,000 kept moments, and collecting that takes about 0.4 s.

**At worst, an object still gets a few visits for each kept moment in the window.** That takes a region of one-way links with several ways in, whose place in the heap keeps changing. In that dungeon, let each room link to the next two, and each level's last room to the next level's first two. No room then comes and goes with any other, as far as folding can tell, and the collection takes about 90 s.

An object that comes and goes at random needs a set of about two bits for each kept moment. The objects behind one link share a set. But if each has its own, memory grows with objects times moments: a singly linked list of 100,000 that the root enters anywhere, at each of 100,000 kept moments, takes 1.9 GB and 6 s. The same can happen when the root links to a different item of a list at each moment, even if all the items exist at the same moments. A bag of 100,000 items that the root holds at a random half of 100,000 kept moments takes 35 MB. With a link to another selected item at each of those, it takes 1.6 GB and 2 s.

The whole campaign's save is 42 MB. Saving it takes about 0.2 s, loading it 0.9 s, and the first collection after that 0.8 s. test/campaign.stet prints the size and the first two times. The loaded history takes 193 MB, and either call needs about 85 MB more while it runs, the save included. test/large.stet's million moves with no collection at all make a save of 94 MB, which loads in 3.5 s.

A save has each stored value once, and each shared set of moments once. Loading checks each link for its whole span of moments at a time (checking.stet). That takes a logarithmic number of steps, unless its objects come and go. Then a step may read their sets, 64 moments at a time, so at worst the time grows with links times kept moments, as a collection's does.

## What's proved and what's tested
The claims are in undoheap.stet and saving.stet, in terms that meaning.stet defines. proved.stet has laws about many calls in a row. Every proof covers the calls that return, so none rules out a panic.

**Proved,** for the field types that the programs here use, and not for every type that you could choose:
- A call that's refused changes nothing.
- `create`, `set`, `put_back`, `mark` and `return_to` never change what a bookmark shows. `return_to` makes the present show exactly those objects and values, however much you've browsed or written since.
- `get` returns what the field holds. `set` changes that field and no other, and `create` adds one object with the values that you gave.
- After `put_back`, the object reads exactly as it does at that bookmark. No other object has changed, and no bookmark has been made.
- `create` never returns an id that it has returned before, nor `mark` a bookmark, even after a collection.
- A call is refused if it names a missing bookmark, object or field, and reports the first of those. Nothing that's there is reported as missing. A call can otherwise only be refused as dangling, or for passing a limit: about four billion objects, fields or bookmarks, or 2^63 bookmarks ever handed out.
- A collection leaves just the bookmarks that you listed. Each object that a kept moment or the present still has was there before, with the same values. At most one log entry is left for each field between neighboring kept moments.

**Proved of links,** just for proved.stet's field type, which holds a text, a link or a list of links:
- A value is refused as dangling exactly when one of its links leads nowhere. For any other type, the claims would let `create` and `set` refuse every value.
- If every link leads somewhere, that's still so after `create`, `set`, `put_back`, `mark` and `return_to`.

**Proved of saving and loading:**
- The bytes that `save` returns are always refused if they're cut short, added to or have one byte changed. That the weekly example refuses the same damage to its whole file is only tested, in demo/weekly.tests.
- Bytes with a wrong beginning, a later format, or a wrong size or checksum are refused for the first of those reasons, whatever your reader does.
- `save` can't change a history, since it only reads it.

**Where those proofs stop.** A refused call never changes anything. But once you've collected or loaded, the rest of the first two lists relies on two claims that are only tested:
- A collection's trace adds no object to a moment that didn't have it, and lists each object that the later steps have to work on, just once (`trace` in collecting.stet). The claims on `collect` apply only if a flag, `was_traced_well`, says that this held. No claim or test checks that the flag is ever true.
- In a loaded history, even a forged one, each object has a value in each field whenever it exists (`load` in saving.stet).

**The rest of saving and loading is only tested,** and the claims would allow a `load` that refused everything.
- That a loaded history answers as the saved one would, old ids and bookmarks included, and that a save has no dropped value: tests/model.tests saves and loads at random steps. tests/saving.tests has examples, and a save in the first format.
- That forged bytes never crash loading or a later call, take much memory or leave a link leading nowhere: tests/forging.tests tampers with saves, plays on from those that load, and compares the check of links with a visit to every moment.
- That ids and bookmarks read back, and made-up ones crash no call: tests/ids.tests.

**Which objects a collection keeps is only tested,** though its middle step is proved. Given a graph of links, the tracer gives each object exactly the moments at which links that all existed then lead to it. The operations on sets of moments are proved too. But choosing the objects to trace, reading their links and building that graph are only tested. The claims would allow a collection that freed every object, or none. So these are only tested as well:
- that a kept moment loses no object that it could reach, so that no link leads nowhere after a collection
- that every object which no kept moment reaches is freed.

**Also only tested:** `object_count`, `log_size`, that `put_back` logs only the fields that differ, that equal values in a row are joined, that a forgotten bookmark stays refused through all later calls, and all that's said here of time and memory.
- tests/model.tests runs random steps, long browsing and putting back among them, beside a model that copies the whole heap at each moment and traces each copy separately. It checks what every kept moment shows, which objects survive, every id, and the log's exact size after every step.
- tests/large_heap.tests checks what 40,000 objects show and which of them survive, and test/campaign.stet checks the whole campaign's answers, with and without saves.
- demo/weekly.tests pauses or kills the weekly example at each of its file operations, and test/weekly.sh runs real ones side by side.
- tests/put_back.tests has examples of putting back, and test/put_back.stet checks its time among many changed objects, and for one with a million changes.
- test/playing_on.stet checks the time of going back and playing on, by many routes. internals/journal.tests compares what far returns write, and the log's size, with a reading of the whole log.
- undoheap.tests compares a trace that stops early with one of the whole heap, and test/lists.stet checks the time of adding to a list of a million.
- tests/costs.tests counts bytes, to check that a collection gives memory back, leaves old moments and the rest of a changed list alone, and keeps sets shared, that they're still shared after saving and loading, and that long browsing doesn't hold up the next call.
- internals/tracing.tests counts the trace's visits and bytes on hard shapes, including lists and maps that grow, are reordered or are entered anywhere, and levels of any layout. test/dungeon.stet checks its times, and test/large.stet only prints them.

The limits of about four billion objects, fields and bookmarks aren't tested.

**Checked at run time,** where a bug would panic: that the tracer has passed on every moment before it stops, that folding has left out no linked object, that a level which it found has no second way in, that a freed field has no log entries left, and the package's own indexes and arithmetic.
