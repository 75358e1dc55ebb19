// Collecting and restoring both jump about in memory. These say how they ask for it ahead of time.

// A loop asks for what it will need this many passes early.
pub const lookahead = 64

// A collection takes this many cells or objects at a time, which is few enough to stay in the
// cache.
pub const batch_size = 512
