# Inside undoheap
This page is for whoever changes the package. Its users need only ../README.md.

## Words
| Users read of | This folder says | How they're related |
|-|-|-|
| a moment | a version | A version is a moment's number, counting from 0. The present comes last. Comments here say "moment" where they mean a sealed version or the present. |
| a bookmark | a sealed version | A bookmark never changes, but a collection renumbers the versions. `History.version_of` and `bookmark_of` convert them. |
| marking | sealing | `History.mark` seals both the `Journal` and the `Slots`. |
| returning | restoring | `History.return_to` restores both. The journal postpones its share. |
| an object | a slot | An id is a slot and a generation, since a freed object's slot is used again. |
| a field | a cell | An object's fields are consecutive cells of the journal. |
| collecting | tracing, and then merging | The trace decides which objects stay, and the merge which values. |

A version is *fresh* if it was sealed since the last collection, and an object is *young* if it was created since. A moment's *roster* says which objects it has.

In both `Journal` and `Slots`, the code calls `present`, and the claims use the spec function `sealed_count`. Spec functions and the tests' slow models stay apart from the code that they check, however alike they look.

## How it returns
restoring.stet says when a return is carried out, and indexes.stet says which index of the log serves when, and what makes each stale.

## How it collects
../collecting.stet has these steps.

1. The oldest versions, as far as this collection keeps all that the last one did, are left alone. The rest are its window (window.stet). If that would start while an object is away that later came back, it's widened.
2. Each object counts the links that hold it to the root. Only new objects, and those that lost all such links in the window, need a trace (`Support.trace` in support.stet). It doesn't go on past objects that new links have held all along (clearing.stet).
3. One trace finds the set of kept versions in which each of those is reachable. A link passes on only the versions in which it existed (tracing.stet).
4. Values that no kept version shows are dropped, equal neighbors are joined, and objects with an empty set are freed (merging.stet).

The trace visits each object once if the links have no cycles, and usually a few times if they do. If it takes more work than that, it folds together the objects that come and go together (folding.stet), such as a level with one entrance (entrances.stet), and starts over with half the versions at a time. The lists and maps that are tested then cost at most 30 visits for each link that they ever had.

An object that comes and goes at random needs a set of about two bits for each kept version. The objects behind one link share a set, in memory and in a save. Loading checks each link for its whole span of versions at a time (../checking.stet), so at worst its time grows with links times kept versions, as a collection's does.

## Measuring it
To time five of the benchmark's campaigns, run `stet build bench/main.stet && tmp/main 5` from the package's top. Most of the time goes to waiting for memory, which is why so many loops prefetch.

These times for a first `collect` are from test/large.stet, on a machine where a campaign takes 1.6 s.

| History | Objects | Log entries | Moments kept | Time |
|-|-:|-:|-:|-:|
| Ten years of weekly sessions, a million moves | 1,090,001 → 442,273 | 3,914,645 → 539,993 | 1,519 | 0.6 s |
| A list that grows at every moment | 1,000,001 | 999,999 | 1,000,000 | 0.4 s |
| A tile map with doors, entered at a new tile each time | 250,001 | 26,110 | 1,000 | 1.4 s |
| A doubly linked ring, with 20 entries moved at each moment | 20,001 | 119,692 | 1,000 | 0.3 s |
| The same, entered at a new entry each time | 20,001 | 120,667 | 1,000 | 1.4 s |
| A smaller one, with a fixed entrance, reordered many times over | 5,001 | 178,736 | 1,500 | 0.3 s |
| The same, with one entry moved at each moment | 2,001 | 119,880 | 20,000 | 0.2 s |

## Where the checks are
The paths below start at the package's top. The users' claims are in undoheap.stet and saving.stet, in terms that meaning.stet defines. proved.stet has the laws about links, and about many calls in a row.

A collection's third step is proved: given a graph of links, the tracer gives each object exactly the versions in which a path leads to it. So are the operations on sets of versions. Choosing the objects to trace, reading their links and building that graph are only tested.

Some things are checked at run time, where a bug would panic: that the tracer has passed on every version, that folding has left out no linked object, that a level which it found has no second way in, and that a freed cell has no entries left.

| Test | What it checks |
|-|-|
| tests/model.tests | Random steps, with saving and loading, give the same objects, values, ids and log size as a slow model. |
| tests/large_heap.tests, test/campaign.stet | A heap of 40,000 objects and the whole campaign give the right answers. |
| tests/saving.tests, tests/forging.tests, tests/ids.tests | An old save still loads, and damaged saves, forged saves and made-up ids do no harm. |
| demo/weekly.tests, test/weekly.sh | The weekly example survives damage, overlapping runs and kills. |
| undoheap.tests | A trace that stops early agrees with one of the whole heap. |
| internals/journal.tests | A far return agrees with a reading of the whole log. |
| internals/tracing.tests, tests/costs.tests | Hard shapes take only so many visits and bytes. |
| test/dungeon.stet, lists.stet, playing_on.stet and put_back.stet | Large histories stay within their time limits. test/large.stet only prints its times. |

They share the field type and helpers in tests/values.stet, and the scripts also share test/timing.stet.
