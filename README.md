# undoheap
A heap with undo, and a collector for its history. SPEC.md says what it's for, and NOTES.md lists its rules.
