// Saving and loading. A save has the bookmarks, the table of objects and the journal, inside the
// envelope of internals/envelope.stet. If any of those changes, so must the envelope's `format`.

part of undoheap

pub type LoadProblem = envelope.LoadProblem

// An id and a bookmark are each written as one number. Any number reads back, and calls refuse one
// that names nothing.
pub ObjectId is Bytes
pub Bookmark is Bytes

pub ObjectId is StandIn {
  fn stand_in(self) -> u64 { (u64(@generation) << 32) | u64(@slot) }

  fn from_stand_in(take number: u64) -> ObjectId? {
    ObjectId { slot: u32.wrap(number), generation: u32(number >> 32) }
  }
}

pub Bookmark is StandIn {
  fn stand_in(self) -> Int { @serial }
  fn from_stand_in(take serial: Int) -> Bookmark? { Bookmark { serial } }
}

// Turns the history into bytes, just as it is. `write_value` gives the bytes of one value.
pub fn History.save(self, write_value: fn(V) -> List<u8>) -> List<u8> {
  claim envelope.is_intact(result)

  var out = Writer.new()
  out.put(@kept_marks.size)
  for version in 0..=@kept_marks.size { out.put(@bookmark_of(version).serial) }
  @slots.save(edit out)
  out.put(@fields.cell_count())
  @fields.save(edit out, write_value)
  envelope.wrap(out.written)
}

// Makes a copy of the history that was saved. `read_value` gets the bytes that `write_value` gave,
// and returns none to reject them. If the save is forged, it may get any bytes at all.
pub fn History.load(saved: [u8], read_value: fn([u8]) -> V?) -> History<V> fails LoadProblem {
  claim if envelope.problem_with(saved) is some(problem) { fails own and own == problem }

  // So the claims on the other calls cover a loaded history, even a forged one.
  claim if succeeds and result.has_all_values() { result.is_sound() }
  tested claim if succeeds { result.has_all_values() }

  var input = Reader.new(envelope.unwrap(saved))
  (kept_marks, fresh_serial) = load_bookmarks(edit input)
  first_fresh = Version(kept_marks.size)
  (slots, twins) = Slots.load(edit input, first_fresh)
  owners = slots.owners_of_cells(input.count()) else fail :damaged
  fields = Journal<V>.load(edit input, owners, first_fresh, slots.present(), read_value)
  if not input.is_at_end() { fail :damaged }

  history = History {
    object_count: slots.slots.count(slot => slot.is_in_use()),
    next_serial: fresh_serial.checked_add(fields.present() - first_fresh) else fail :damaged,
    slots,
    fields,
    support: Support.new(),  // With no base, the next collection reviews the whole history.
    kept_marks,
    was_traced_well: proof_only(true),
  }

  history.check_moments(twins)
  history
}

// Returns the kept bookmarks, and the serial of the first one that came after them.
fn load_bookmarks(edit input: Reader) -> (List<Bookmark>, Int) fails LoadProblem {
  claim if succeeds { are_ordered_before(result.0, result.1) }

  var kept_marks = List<Bookmark>()
  count = input.count()
  var serial = input.number()
  for _ in 0..count {
    kept_marks.push(Bookmark { serial })
    next = input.number()
    if next <= serial { fail :damaged }
    serial = next
  }

  (kept_marks, serial)
}

spec fn are_ordered_before(bookmarks: [Bookmark], serial: Int) -> Bool {
  every at, bookmark in bookmarks {
    bookmark.serial < serial
      and every earlier in 0..at { bookmarks[earlier].serial < bookmark.serial }
  }
}
