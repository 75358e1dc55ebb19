# Notes
## Open questions
- **Does going back lose the later moments?** SPEC.md says that *any* kept moment can be returned to, so here it doesn't. Going back counts as one more change, and only a collection drops a bookmark. Changes made since the last bookmark are lost by going back, so mark first if you may want them again.
- **Is the present always kept?** Here it is, whether or not it has a bookmark.
- **Does a kept moment still show objects that it couldn't reach?** SPEC.md says both that it shows exactly the objects it had, and that unreachable ones are freed. Here a moment "had" what its root could reach. Before a collection the others can still be used, and after it they're absent from that moment, even if another moment keeps them alive.
- **May the trace take the moments a period at a time?** Rule 6 asks for a single trace. But on a list that's often reordered, or entered at new places, a single order of visits would send the moments through it nearly one by one, which is what SPEC.md rules out. So here the trace then goes a period at a time, and all of a period's moments share the work.
- **Should an id or a bookmark from another History be refused?** Here it isn't, so rule 4 holds only within one History, and not between copies that have gone separate ways. Refusing one would take a random tag in each History, id and bookmark, and a History that can't simply be copied.
- **Should `log_size` count only what's stored?** Here it counts as if each return had been carried out at once, even one that a later return canceled. Counting just the stored entries would be simpler and take constant time, but would change its answers.
- **Do very many kept moments matter, where each object comes and goes in its own way?** Here memory then grows with objects times moments, as README.md says. The alternative is to keep no such sets, and trace at each return.
- **Should a history be saved to disk?** SPEC.md doesn't ask for it, so it lives in memory only.

## Rules that must always hold
1. Returning to a kept moment shows exactly the objects and values that it had, however often I've collected or gone back since.
2. After a collection, an object is left only if one kept moment could reach it, by links that all existed at that same moment.
3. Between neighboring kept moments, at most one log entry is left for each field.
4. A link never leads nowhere, and an old reference never shows me some other object.
5. A call that's refused changes nothing.
6. Collecting never rebuilds the kept moments one by one: they share a single trace. README.md gives that trace's worst case.

## Other rules
- An id prints as its slot and generation, as in `#3.0`.
- The list that `collect` takes may be in any order and have repeats. If any bookmark in it was already forgotten, the whole call is refused.
- If a call is wrong in several ways, a missing object is reported first, then a missing field, then a dangling link.
- An object's number of fields is fixed when it's created.
- A collection gives back the memory of fields and log entries, though it may keep room for up to a quarter more than are left, for the next ones to use. A freed object's slot, of a few dozen bytes, is kept for the next object that's created, and a few bytes of each forgotten bookmark for the next ones.
