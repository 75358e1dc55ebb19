# Inside undoheap
This page is for whoever changes the package. Its users need only ../README.md.

## Words
| Users read of | This folder says | How they're related |
|-|-|-|
| a moment | a version | A version is a moment's number, counting from 0. The present comes last. Comments here say "moment" where they mean a sealed version or the present. |
| a bookmark | a sealed version | A bookmark never changes, but a collection renumbers the versions. `History.version_of` and `bookmark_of` convert them. |
| marking | sealing | `History.mark` seals both the `Journal` and the `Slots`. |
| returning | restoring | `History.return_to` restores both. The journal postpones its share. |
| an object | a slot | An id is a slot and a generation, since a freed object's slot is used again. |
| a field | a cell | An object's fields are consecutive cells of the journal. |
| collecting | tracing, and then merging | The trace decides which objects stay, and the merge which values. |

A version is *fresh* if it was sealed since the last collection, and an object is *young* if it was created since. A moment's *roster* says which objects it has.

In both `Journal` and `Slots`, the code calls `present`, and the claims use the spec function `sealed_count`. Spec functions and the tests' slow models stay apart from the code that they check, however alike they look.
