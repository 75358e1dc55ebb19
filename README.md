# undoheap
A heap of linked objects with undo, and a collector for its history. It stores the present objects and a log of overwritten fields. You say which moments still matter, and it merges the changes between them and frees every object that none of them can reach.

To add it to a Stet program, run `stet add DIR local/undoheap`, where DIR is this folder. Then:

```stet
import local/undoheap { History, Linked, ObjectId }

// Choose what a field can hold, and say where its links are.
type Field = nothing | text(Text) | link(ObjectId)

Field is Linked {
  fn each_link(self, visit: fn(ObjectId)) {
    match self {
      :nothing | :text(_) => {}
      :link(target) => visit(target)
    }
  }
}

fn main() {
  var history = History<Field>.new([:nothing])  // The root has one field: what the hero holds.
  hero = history.root()

  torch = history.create([:text("torch")])
  history.set(hero, 0, :link(torch))
  session_end = history.mark()

  history.set(hero, 0, :link(history.create([:text("potion")])))
  _ = history.mark()
  history.set(hero, 0, :nothing)

  history.collect([session_end])  // Neither that moment nor the present has the potion.
  Console.print("{history.object_count} objects")  // 2 objects

  history.return_to(session_end)
  Console.print("{history.get(torch, 0)}")  // text("torch")
}
```

demo/main.stet is a slightly larger program to start from.

| Call | What it does |
|-|-|
| `History.new(values)`, `root()` | Starts a history with a root object, and returns that object's id. |
| `create(values)` | Makes an object with one field for each value. |
| `get(id, field)`, `set(id, field, value)` | Reads or writes a field. They're numbered from 0. |
| `has(id)`, `field_count(id)` | Says whether an object exists at present, and how many fields it has. |
| `mark()` | Gives the present a bookmark. It's cheap enough to call after every move. |
| `return_to(bookmark)` | Makes the present what it was then. Later bookmarks stay valid, so this is redo too. Changes since the last `mark` are lost. |
| `collect(bookmarks)` | Keeps the present and those moments, and forgets the other bookmarks. |
| `bookmarks()`, `object_count`, `log_size()` | Says what's stored. The log's size includes the values that going back has overwritten. |

A call fails with a `Problem` if it names an object, a field or a bookmark that isn't there, or would store a link to an object that isn't.

- Only links keep an object alive. An id in a variable of yours doesn't, and nor does one that `each_link` leaves out.
- After a collection, an object exists only at the moments that could reach it. To bring back one from an old session, go there, read its fields, and create a copy.
- Ids and bookmarks belong to the History that made them. Using them with another one isn't detected.
- A field's type has to be usable as a Map's key, so that merging equal values loses nothing. Store a float as its `bits()`.

## How it collects
collecting.stet has these steps, and the modules that they name are in internals/.

1. The oldest moments, as far as this collection keeps all that the last one did, are left alone. The rest are its window (window.stet).
2. Each object counts the links that hold it to the root. Only new objects, and those that lost all such links in the window, need a trace (support.stet).
3. One trace finds the set of kept moments at which each of those is reachable. A link passes on only the moments at which it existed (tracing.stet).
4. Values that no kept moment shows are dropped, equal neighbors are joined, and objects with an empty set are freed (merging.stet).

## Speed
bench/ plays the campaign in TICKET.md: a million moves among 300,000 objects, with undo, 520 visits to the past and 40 collections. That takes about 0.9 s and 204 MB on one core, most of it waiting for memory. To time five campaigns, run `stet build bench/main.stet && tmp/main 5`.

- `get` and `set` take constant time, apart from the size of the value and, for an object that came and went or is newer than the last collection, a short search.
- `return_to` only notes where you are. The next `set`, `create`, `mark` or `collect` reads the log back to that bookmark, unless you've come back by then.
- Until then `get` looks in the log, which takes up to about half a microsecond, and each call of `log_size` reads the log back to the bookmark, even if you've come back. If you'll read the whole heap in the past, or read it over and over, call `mark` first.
- `collect` takes time for the changes in its window, and for the objects that it traces. That's about 6 ms in the campaign. A first collection, or one that drops an early moment, has the whole log in its window.

These times for a first `collect` are from test/large.stet:

| History | Objects | Log entries | Moments kept | Time |
|-|-:|-:|-:|-:|
| Ten years of weekly sessions, a million moves | 1,090,001 → 442,273 | 3,914,645 → 539,993 | 1,519 | 0.35 s |
| A list that grows at every moment | 1,000,001 | 999,999 | 1,000,000 | 0.18 s |
| A tile map with doors, entered at a new tile each time | 250,001 | 26,110 | 1,000 | 0.75 s |
| A doubly linked ring, with 20 entries moved at each moment | 20,001 | 119,692 | 1,000 | 0.11 s |
| A smaller one, reordered many times over | 5,001 | 178,736 | 1,500 | 0.12 s |
| The same, with one entry moved at each moment | 2,001 | 119,880 | 20,000 | 0.07 s |

The trace visits each object once if the links have no cycles, and usually a few times if they do. If it takes more, and the links have changed more often than there are objects and lasting links, it starts over and takes the moments a period at a time. A doubly linked list then costs a visit or two for each link that it ever had, however often it's been reordered. A long singly linked one costs more: about 150 visits for each of 50,000 entries, after 30,000 moves. At worst it's one visit for each kept moment in the window, and four more for the first try.

## What's proved and what's tested
**Proved,** for the field types that the programs here use: a `create`, `set`, `mark`, `return_to` or `collect` that's refused changes nothing, and after a `set` succeeds, a `get` of that field can only return the new value. That it leaves other fields alone is only tested.

**Only tested:** everything else, including which calls are refused. tests/model.tests runs random steps beside a model that copies the whole heap at each moment and traces each copy separately. It checks that every kept moment shows exactly what it had, that exactly the reachable objects survive, that stale ids find nothing, and that the log has exactly one entry for each change that the kept moments can see. It also checks every id, and the log's size after every step, against plain versions. internals/tracing.tests counts the trace's visits on hard shapes, and test/campaign.stet checks the whole campaign's answers. The limits of about four billion objects, fields and bookmarks aren't tested.

**Checked at run time:** the package's own indexes and arithmetic, where a bug would panic.
