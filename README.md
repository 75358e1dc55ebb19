# undoheap
This package gives a Stet program undo and redo for a heap of linked objects, such as the characters, items and maps in a game's campaign tracker. You bookmark moments, and can return to any of them. When the history grows too large, you *collect* it: you say which bookmarks still matter, and it merges the changes between them and frees every object that none of them can reach. You can also save a history as bytes, and load it in a later run.

Undo and redo are proved correct, but **which objects a collection keeps is only tested**, and so is most of saving and loading. Once you've collected or loaded, the proofs also rest on two claims that are only tested. [The last section](#whats-proved-and-whats-only-tested) names them.

## Using it
To add the package to your program, run `stet add DIR local/undoheap`, where DIR is this folder. This program makes a few moves, collects, and goes back:

```stet
import local/undoheap { History, Linked, ObjectId }

// Choose what a field can hold, and say where its links are.
type Field = nothing | text(Text) | link(ObjectId)

Field is Linked {
  fn each_link(self, visit: fn(ObjectId)) {
    match self {
      :nothing | :text(_) => {}
      :link(target) => visit(target)
    }
  }
}

fn main() {
  var history = History<Field>.new([:nothing])  // The root has one field: what the hero holds.
  hero = history.root()

  torch = history.create([:text("torch")])
  history.set(hero, 0, :link(torch))
  session_end = history.mark()

  history.set(hero, 0, :link(history.create([:text("potion")])))
  _ = history.mark()
  history.set(hero, 0, :nothing)

  history.collect([session_end])  // Neither that moment nor the present has the potion.
  Console.print("{history.object_count} objects")  // 2 objects

  history.return_to(session_end)
  Console.print("{history.get(torch, 0)}")  // text("torch")
}
```

demo/main.stet is a slightly larger program to start from.

| Call | What it does |
|-|-|
| `History.new(values)`, `root()` | Starts a history with a root object, and returns that object's id. |
| `create(values)` | Makes an object with one field for each value. Its number of fields never changes. |
| `get(id, field)`, `set(id, field, value)` | Reads or writes a field. They're numbered from 0. |
| `has(id)`, `field_count(id)` | Says whether an object exists at present, and how many fields it has. |
| `mark()` | Gives the present a bookmark. It's cheap enough to call after every move. |
| `return_to(bookmark)` | Makes the present what it was then. Later bookmarks stay valid, so this is redo too. Changes since the last `mark` are lost. |
| `put_back(id, bookmark)` | Gives one object's fields the values that they have at that bookmark, which may be earlier or later. It's as if you had set just those that differ, so it makes no bookmark and changes no other object. |
| `collect(bookmarks)` | Keeps the present and those moments, and forgets the other bookmarks. |
| `bookmarks()`, `object_count`, `log_size()` | Says what's stored. The log's size includes the values that going back has overwritten. |
| `save(write_value)`, `History.load(saved, read_value)` | Turns a history into bytes, and back. |

A call fails with a `Problem`, and changes nothing, if it names an object, a field or a bookmark that isn't there, or would store a link to an object that isn't.

- Only a path of links from the root keeps an object alive. An id in a variable of yours doesn't, and nor does one that `each_link` leaves out. You can still use such an object until the next collection.
- After a collection, an object exists only at the moments that could reach it. To bring back one from an old session, go there, read its fields, and create a copy.
- `put_back` never brings a lost object back. It fails with `dangling_link` if the old values link to one that doesn't exist at present, such as an item that was dropped before the last collection. The object itself has to exist both at present and at the bookmark.
- Ids and bookmarks belong to the History that made them. Using them with another one isn't detected, and may give you a different object or moment. A copy of a History counts as another one for whatever is made after the copying.
- A field's type has to be usable as a Map's key, so store a float as its `bits()`.

## Saving and loading
You handle the disk, and say how a value becomes bytes and comes back. `bytes.encode` and `bytes.try_decode` work on ids and bookmarks, alone or inside your own types. Each run of this program, which is demo/weekly.stet, carries on from the last. If your project limits which files it may edit, `stet needs --fix` allows this one.

```stet
import bytes { Bytes }
import crc { crc32 }
import io
import local/undoheap { Bookmark, History, Linked, ObjectId }

type Field = nothing | text(Text) | link(ObjectId)
Field is Bytes

Field is Linked {
  fn each_link(self, visit: fn(ObjectId)) {
    if self is :link(target) { visit(target) }
  }
}

// Put any ids and bookmarks that you store in here. The file's checksum then covers them, and a
// crash can't leave them newer or older than the history.
data Campaign is Bytes { history: List<u8>, endings: List<Bookmark> }

data NotACampaign {}

NotACampaign is Shown {
  fn text(self) -> Text { "the file is damaged, or isn't a campaign" }
}

fn new_campaign() -> (History<Field>, List<Bookmark>) { (History<Field>.new([:nothing]), []) }

fn encode(history: History<Field>, endings: List<Bookmark>) -> List<u8> {
  campaign = Campaign { history: history.save(field => bytes.encode(field)), endings }
  var file = bytes.encode(campaign)
  file.put_le32(crc32(0, file))
  file
}

fn decode(file: [u8]) -> (History<Field>, List<Bookmark>) {
  // The checksum shows a changed byte, and decoding refuses a Campaign that's too short or long.
  end = file.size - 4
  if end < 0 or file.le32(end) != crc32(0, file[..end]) { fail NotACampaign {} }
  campaign = bytes.try_decode<Campaign>(file[..end]) else fail NotACampaign {}
  history = History<Field>.load(campaign.history, written => bytes.try_decode<Field>(written))
  (history, campaign.endings)
}

fn main() {
  var (history, endings) = new_campaign()
  hero = history.root()

  // Other runs wait from the reading until the saving, so that none overwrites this session.
  io.update("campaign.save", saved => {
    (history, endings) = if saved is some(file) { decode(file) } else { new_campaign() }
    history.set(hero, 0, :link(history.create([:text("treasure {endings.size + 1}")])))
    endings.push(history.mark())
    encode(history, endings)
  })

  for ending in endings {
    history.return_to(ending)
    if history.get(hero, 0) is :link(item) { Console.print("{history.get(item, 0)}") }
  }
}
```

- **A save's own checksum doesn't cover what you store beside it.** A damaged id or bookmark may name some other object or moment, and is only refused if it names nothing. So put one checksum around all of it, as the example does. The example refuses a damaged file, or one from before it had a checksum, and leaves it alone.
- **Read, play and save in one turn,** or two runs at once can lose a session. `io.update` makes the second run wait, and a run that's killed gives up its turn. Its closure can't write or print, so for a session that does, hold an `io.lock` on a separate file from before you read until you've saved.
- **Store your ids and bookmarks with the save that they go with.** A loaded history is a copy made at the time of saving, so those from before the save work in it. Later ones don't belong to it. It hands out the same ones again, for other objects and moments, and can't detect a mix-up.
- **A save has every stored value,** even one that no moment shows. To get rid of a secret, overwrite it, collect without the moments that show it, and then save.

You can save at any time. `load` fails with the first `LoadProblem` that applies:

| Problem | The bytes |
|-|-|
| `not_a_save` | don't begin as a save does. |
| `later_format` | are in a later format than this package knows. |
| `damaged` | were cut short, added to or changed, or are inconsistent. |
| `rejected_value` | have a value for which your `read_value` returns none. |

Bytes that were forged to pass the checksum are refused for one of the last two reasons, or else give a working history in which every link leads somewhere. That doesn't show who wrote them, and your `read_value` has to cope with any bytes.

## Time and memory
The benchmark plays a million moves among 300,000 objects, with undo and 40 collections, in one or two seconds and about 210 MB. Its save is 42 MB, and takes about 0.2 s to write and 0.9 s to load. Take all the times here as rough.

Reading, writing, marking and putting back a small object stay quick in a large history. Undoing or retrying a small move takes microseconds, however often you've done it. A collection usually takes time only for what has changed since the last one, even if you've added to either end of a very long list.

These things cost more:

- **The call after a return pays for it.** `return_to` only notes where you are. The next change, `mark` or `collect` may then take time for each field that has changed since the bookmark, even if it was changed back. Until then `get` is slower, and each `log_size` searches the log, even if you've come back. Call `mark` first if you'll read a lot in the past.
- **A refused `put_back` may read all of the object's newer changes.**
- **Some collections take time for the whole history.** The first one does, as does the first after loading or after one that kept no bookmark. One that forgets an early bookmark reads all the changes since. Freeing an old object moves the fields of all newer ones, which takes about 25 ms for a million.
- **Moving a large structure can make the next collection go through all of it.** With a linked list of a million entries, taking it away for one kept moment costs about 0.3 s. Moving its middle entry to the front costs about 0.2 s.

A few shapes cost time or memory **for each object at each kept moment**:

- **A region of one-way links with several ways in is slow, if it keeps moving.** Take a dungeon of 3,000 levels of 100 rooms, where each room links to the next two, and move one level at each of 15,000 kept moments. If each level's last room links to the next level's first two, collecting takes about 90 s. With just one entrance to each level, it takes 0.4 s.
- **A list that's entered at ever new places is large.** A singly linked list of 100,000 that the root enters anywhere, at each of 100,000 kept moments, takes 1.9 GB and 6 s to collect.
- **So is a list that comes and goes, with a link to a selected item.** A bag of 100,000 items that the root holds at a random half of 100,000 kept moments takes 35 MB. If the root also links to a different item at each of those, it takes 1.6 GB and 2 s.

## What's proved and what's only tested
The proofs cover the field types that the programs here use, and not every type that you could choose. They cover the calls that return, so none rules out a panic.

**These are proved outright:**
- A call that's refused changes nothing, and nor does saving.
- A save is refused if it's cut short, added to or has one byte changed. A wrong beginning, a later format, and a wrong size or checksum are reported in that order.

**These are proved, but rest on two tested claims once you've collected or loaded:**
- `return_to` makes the present show exactly the bookmark's objects and values. Changing objects, marking and returning never alter what a bookmark shows.
- `get` returns what the field holds, `set` changes that field and no other, and `create` adds one object with the values that you gave.
- After `put_back`, the object reads exactly as it does at the bookmark, and no other object has changed.
- No id or bookmark is handed out twice by one history.
- A missing bookmark, object or field is reported, and nothing that's there is reported as missing. A call can otherwise only be refused for a link, or for passing a limit of about four billion objects, fields or bookmarks, or of 2^63 bookmarks ever handed out.
- A collection leaves just the bookmarks that you listed. Each object that a kept moment or the present still has was there before, with the same values. At most one log entry is left for each field between neighboring kept moments.
- A value is refused for its links exactly when one leads nowhere. If every link leads somewhere, that's still so after any change, `mark` or `return_to`. Both are proved just for the field type in proved.stet.

**These are the two tested claims:**
- A collection's search for reachable objects adds none to a moment that didn't have it, and lists each object that needs work, just once (`trace` in collecting.stet). The proofs about `collect` apply only if a flag, `was_traced_well`, says that this held. No claim or test checks that the flag itself is ever true.
- In a loaded history, even a forged one, each object has a value in each field whenever it exists (`load` in saving.stet).

**These are only tested,** mostly by running random games beside a slow model that copies the whole heap at each moment:
- A collection keeps every object that a kept moment can reach, so that no link leads nowhere, and frees all the others. The proofs would allow one that freed every object, or none.
- A loaded history answers as the saved one would, a save has no value that a collection dropped, and forged bytes never cause a crash or a link that leads nowhere. The proofs would allow a `load` that refused everything.
- `object_count` and `log_size` are right, equal values in a row are joined, and a forgotten bookmark stays refused.
- The weekly example refuses a damaged file, and loses no session when runs overlap or are killed.

Nothing about time or memory is proved, and the limits of about four billion aren't tested.

If you want to change the package, start with [internals/README.md](internals/README.md).
