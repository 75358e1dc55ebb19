// Saving and loading.

part of undoheap

// An id and a bookmark are each written as one number. Any number reads back, and calls refuse one
// that names nothing.
pub ObjectId is Bytes
pub Bookmark is Bytes

pub ObjectId is StandIn {
  fn stand_in(self) -> u64 { (u64(@generation) << 32) | u64(@slot) }

  fn from_stand_in(take number: u64) -> ObjectId? {
    ObjectId { slot: u32.wrap(number), generation: u32(number >> 32) }
  }
}

pub Bookmark is StandIn {
  fn stand_in(self) -> Int { @serial }
  fn from_stand_in(take serial: Int) -> Bookmark? { Bookmark { serial } }
}
