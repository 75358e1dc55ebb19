# undoheap
A heap of linked objects with undo, and a collector for its history. It stores the present objects and a log of overwritten fields. You say which moments still matter, and it merges the changes between them and frees every object that none of them can reach.

To add it to a Stet program, run `stet add DIR local/undoheap`, where DIR is this folder. Then:

```stet
import local/undoheap { History, Linked, ObjectId }

// Choose what a field can hold, and say where its links are.
type Field = nothing | text(Text) | link(ObjectId)

Field is Linked {
  fn each_link(self, visit: fn(ObjectId)) {
    match self {
      :nothing | :text(_) => {}
      :link(target) => visit(target)
    }
  }
}

fn main() {
  var history = History<Field>.new([:nothing])  // The root has one field: what the hero holds.
  hero = history.root()

  torch = history.create([:text("torch")])
  history.set(hero, 0, :link(torch))
  session_end = history.mark()

  history.set(hero, 0, :link(history.create([:text("potion")])))
  _ = history.mark()
  history.set(hero, 0, :nothing)

  history.collect([session_end])  // Neither that moment nor the present has the potion.
  Console.print("{history.object_count} objects")  // 2 objects

  history.return_to(session_end)
  Console.print("{history.get(torch, 0)}")  // text("torch")
}
```

demo/main.stet is a slightly larger program to start from.

| Call | What it does |
|-|-|
| `History.new(values)`, `root()` | Starts a history with a root object, and returns that object's id. |
| `create(values)` | Makes an object with one field for each value. |
| `get(id, field)`, `set(id, field, value)` | Reads or writes a field. They're numbered from 0. |
| `has(id)`, `field_count(id)` | Says whether an object exists at present, and how many fields it has. |
| `mark()` | Gives the present a bookmark. It's cheap enough to call after every move. |
| `return_to(bookmark)` | Makes the present what it was then. Later bookmarks stay valid, so this is redo too. Changes since the last `mark` are lost. |
| `collect(bookmarks)` | Keeps the present and those moments, and forgets the other bookmarks. |
| `bookmarks()`, `object_count`, `log_size()` | Says what's stored. The log's size includes the values that going back has overwritten. |

A call fails with a `Problem` if it names an object, a field or a bookmark that isn't there, or would store a link to an object that isn't.

- Only links keep an object alive. An id in a variable of yours doesn't, and nor does one that `each_link` leaves out.
- After a collection, an object exists only at the moments that could reach it. To bring back one from an old session, go there, read its fields, and create a copy.
- Ids and bookmarks belong to the History that made them. Using them with another one isn't detected, and may give you a different object or moment. A copy of a History counts as another one for whatever is made after the copying.
- A field's type has to be usable as a Map's key, so that merging equal values loses nothing. Store a float as its `bits()`.

## How it collects
collecting.stet has these steps, and the modules that they name are in internals/.

1. The oldest moments, as far as this collection keeps all that the last one did, are left alone. The rest are its window (window.stet).
2. Each object counts the links that hold it to the root. Only new objects, and those that lost all such links in the window, need a trace (support.stet).
3. One trace finds the set of kept moments at which each of those is reachable. A link passes on only the moments at which it existed (tracing.stet).
4. Values that no kept moment shows are dropped, equal neighbors are joined, and objects with an empty set are freed (merging.stet).

## Speed
bench/ plays a long campaign: a million moves among 300,000 objects, with undo, 520 visits to the past and 40 collections. That takes about 0.9 s and 204 MB on one core, most of it waiting for memory. To time five campaigns, run `stet build bench/main.stet && tmp/main 5`.

- `get` and `set` take constant time, apart from the size of the value and, for an object that came and went or is newer than the last collection, a short search.
- `return_to` only notes where you are. The next `set`, `create`, `mark` or `collect` reads the log back to the oldest bookmark that you've visited: once if you made one return, and at most four times however many you made. Coming back to a bookmark that's newer than the last collection cancels the visits to older ones.
- Until then `get` looks in the log, which takes up to about half a microsecond, and each call of `log_size` reads the log back to the bookmark, even if you've come back. If you'll read the whole heap in the past, or read it over and over, call `mark` first.
- `collect` takes time for the changes in its window, and for the objects that it traces. That's about 6 ms in the campaign. A first collection, or one that drops an early moment, has the whole log in its window. If the window would start while an object is away that later came back, it's widened to before that object left.
- Two things make `collect` take time for the whole heap. Freeing an object moves the fields of all newer ones, which takes about 25 ms for a million, and more if they have log entries. And a collection that keeps no bookmark leaves the next one to trace everything.

These times for a first `collect` are from test/large.stet:

| History | Objects | Log entries | Moments kept | Time |
|-|-:|-:|-:|-:|
| Ten years of weekly sessions, a million moves | 1,090,001 → 442,273 | 3,914,645 → 539,993 | 1,519 | 0.35 s |
| A list that grows at every moment | 1,000,001 | 999,999 | 1,000,000 | 0.18 s |
| A tile map with doors, entered at a new tile each time | 250,001 | 26,110 | 1,000 | 0.75 s |
| A doubly linked ring, with 20 entries moved at each moment | 20,001 | 119,692 | 1,000 | 0.11 s |
| The same, entered at a new entry each time | 20,001 | 120,667 | 1,000 | 0.6 s |
| A smaller one, with a fixed entrance, reordered many times over | 5,001 | 178,736 | 1,500 | 0.12 s |
| The same, with one entry moved at each moment | 2,001 | 119,880 | 20,000 | 0.07 s |

The trace visits each object once if the links have no cycles, and usually a few times if they do. If it takes more work than that, it folds together the objects that come and go together (folding.stet), and starts over with half the moments at a time. The lists and maps that are tested then cost at most 30 visits for each link that they ever had. A singly linked list of 50,000 takes 0.4 s after 30,000 moves. Only some shapes fold, so at worst an object still gets a few visits for each kept moment in the window.

An object that comes and goes at random needs a set of about two bits for each kept moment. The objects behind one link share a set. But if each has its own, memory grows with objects times moments: a singly linked list of 100,000 that the root enters anywhere, at each of 100,000 kept moments, takes 1.9 GB and 6 s.

## What's proved and what's tested
The claims are in undoheap.stet, in terms that meaning.stet defines. proved.stet has laws about many calls in a row. Every proof covers the calls that return, so none rules out a panic.

**Proved,** for the field types that the programs here use:
- A call that's refused changes nothing.
- `create`, `set`, `mark` and `return_to` never change what a bookmark shows. `return_to` makes the present show exactly those objects and values, however much you've browsed or written since.
- `get` returns what the field holds. `set` changes that field and no other, and `create` adds one object with the values that you gave.
- `create` never returns an id that it has returned before, nor `mark` a bookmark, even after a collection.
- A call is refused for a missing object, field or bookmark exactly when that's missing, with a missing object reported first, then a missing field, then a dangling link. Otherwise it's accepted, unless it has a dangling link or would pass a limit of about four billion.
- A collection leaves just the bookmarks that you listed. Each object that a kept moment or the present still has was there before, with the same values. At most one log entry is left for each field between neighboring kept moments.

**Where those proofs stop.** From the first collection on, all but the first of them rest on one claim that's only tested, on `trace` in collecting.stet. It says that the trace keeps no object at a moment that didn't have it, and lists, once each, the objects that the later steps have to review. The claims on `collect` apply only if `was_traced_well` is true. `keep_versions` sets that to the tested condition, but no claim or test says that it must.

**Proved for fields that hold a text, a link or a list of links:** a value is refused as dangling exactly when one of its links leads nowhere, and `create`, `set`, `mark` and `return_to` never make a link lead nowhere. Your own `each_link` isn't covered.

**Which objects a collection keeps is only tested,** though its middle step is proved. Given a graph of links, the tracer gives each object exactly the moments at which links that all existed then lead to it. The operations on sets of moments are proved too. But choosing the objects to trace, reading their links and building that graph are only tested. The claims would allow a collection that freed every object, or none. So these are only tested as well:
- that a kept moment loses no object that it could reach, so that no link leads nowhere after a collection
- that every object which no kept moment reaches is freed.

**Also only tested:** `object_count`, `log_size`, that equal values in a row are joined, that a forgotten bookmark stays refused through all later calls, and all that's said here of time and memory.
- tests/model.tests runs random steps, long browsing among them, beside a model that copies the whole heap at each moment and traces each copy separately. It checks what every kept moment shows, which objects survive, every id, and the log's exact size after every step.
- tests/large_heap.tests checks what 40,000 objects show and which of them survive, and test/campaign.stet checks the whole campaign's answers.
- tests/costs.tests counts bytes, to check that a collection gives memory back, leaves old moments alone and keeps sets shared, and that long browsing doesn't hold up the next call.
- internals/tracing.tests counts the trace's visits and bytes on hard shapes, including lists and maps that grow, are reordered or are entered anywhere. test/large.stet prints times, but doesn't check them.

The limits of about four billion objects, fields and bookmarks aren't tested.

**Checked at run time,** where a bug would panic: that the tracer has passed on every moment before it stops, that folding has left out no linked object, that a freed field has no log entries left, and the package's own indexes and arithmetic.
