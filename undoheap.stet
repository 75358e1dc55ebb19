// A heap of linked objects with undo, and a collector for its history.

pub module
