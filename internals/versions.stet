// Versions of the heap are numbered from 0, oldest first.

pub type Version = u32
