// The table of objects: where each one's fields are, and at which moments it exists.

part proofs/slots, saving/presence, saving/slots

import ./coding { Reader, Writer, u32_end }
import ./directory { Directory }
import ./envelope { LoadProblem }
import ./journal { CellRange }
import ./lineage { Lineage, only_older_objects_exist }
import ./prefetching { lookahead }
import ./timeline { Timeline }
import ./versions { FirstHolders, Span, Splicer, Version, VersionSet, open_end }

// A slot that reaches this generation is never used again, since starting over would revive its
// old ids.
const last_generation: u32 = 0xffff_ffff

// An object that was created since the last collection is young, and has a number in the lineage.
// Any other has the versions in which it was found reachable, which for a vacant slot is none.
type Lifetime = young(u32) | traced(VersionSet)

// An object's fields are consecutive cells. `generation` is the number of objects that have been
// freed from this slot.
pub type Slot { pub readonly cells: CellRange, pub readonly generation: u32, lifetime: Lifetime }

// Says which objects a moment has: the traced ones that were reachable in its origin, and the young
// ones that the lineage has at its tip.
type Roster { origin: Version, tip: u32 }

pub type Slots {
  pub readonly slots: List<Slot> = [],
  vacant: List<u32> = [],
  // This lists only objects of generation 0 that exist in every version from `last_start` on.
  directory: Directory = Directory.new(),
  lineage: Lineage = Lineage.new(),
  // A collection drops an object's values from the versions that can't reach it, so the object has
  // to be absent from those, and from every later moment that's built on one of them. A moment's
  // origin is the version of the last collection that it's built on.
  present_origin: Version = 0,
  // The rosters of the versions that were sealed since the last collection, from `first_fresh` on.
  fresh_rosters: List<Roster> = [],
  pub readonly first_fresh: Version = 0,
  // The objects that are young, or that came or went after the last window's start.
  pub readonly recent: List<u32> = [],
  pub readonly last_start: Version = 0,
}

pub spec fn Slots.sealed_count(self) -> Int { @first_fresh + @fresh_rosters.size }

// The present counts as the version after the last sealed one.
spec fn Slots.roster_at(self, version: Int) -> Roster {
  if 0 <= version < @first_fresh { return Roster { origin: Version(version), tip: 0 } }
  @fresh_rosters.get(version - @first_fresh)
    else Roster { origin: @present_origin, tip: @lineage.tip }
}

// Whether the slot's object exists in a version.
pub spec fn Slots.exists_at(self, index: Int, version: Int) -> Bool {
  opaque
  0 <= index < @slots.size and match @slots[index].lifetime {
    :young(number) => @lineage.had(@roster_at(version).tip, number)
    :traced(versions) => versions.holds(@roster_at(version).origin)
  }
}

// Whether `add` is done with this generation of the slot.
pub spec fn Slots.has_issued(self, index: Int, generation: Int) -> Bool {
  0 <= index < @slots.size
    and (generation < @slots[index].generation
      or (generation == @slots[index].generation and not @vacant.has(u32(index))))
}

pub spec fn Slots.has_past_of(self, earlier: Slots) -> Bool {
  every index: u32 {
    every version in 0..earlier.sealed_count() {
      @exists_at(index, version) == earlier.exists_at(index, version)
    }
  }
}

pub fn Slots.new() -> Slots {
  claim result.is_sound()
    and result.slots.is_empty()
    and result.first_fresh == 0
    and result.sealed_count() == 0

  Slots {}
}

pub fn Slots.present(self) -> Version { Version(@fresh_rosters.size + @first_fresh) }
pub fn Slots.count(self) -> Size { @slots.size }
pub fn Slots.cells_of(self, index: u32) -> CellRange { @slots[index].cells }
fn Slots.prefetch(self, index: u32) { @slots.prefetch(index) }
pub fn Slots.generation_of(self, index: u32) -> u32 { @slots[index].generation }

// The version has to be sealed. One that the last collection kept is its own origin.
fn Slots.roster_of(self, version: Version) -> Roster {
  if version < @first_fresh { return Roster { origin: version, tip: 0 } }
  @fresh_rosters[version - @first_fresh]
}

fn Slots.present_roster(self) -> Roster { Roster { origin: @present_origin, tip: @lineage.tip } }

// Replaces the list's items with these objects' cells.
pub fn Slots.list_cells(self, objects: [u32], edit cells: List<u32>) {
  cells.clear()
  for index in objects { @prefetch(index) }
  for index in objects {
    own = @cells_of(index)
    for cell in own.start..own.end { cells.push(cell) }
  }
}

// Returns the cells of the slot's object, if that's of this generation and exists at present.
pub inline fn Slots.find(self, index: u32, generation: u32) -> CellRange? {
  claim if @is_sound() {
    if @exists_at(index, @sealed_count()) and @slots[index].generation == generation {
      result == @slots[index].cells
    } else {
      result is none
    }
  }

  if generation == 0 and @directory.find(index, @present_origin < @last_start) is some(cells) {
    return cells
  }

  @find_in_slot(index, generation)
}

fn Slots.find_in_slot(self, index: u32, generation: u32) -> CellRange? {
  slot = try @slots.get(index)
  exists = slot.generation == generation and match slot.lifetime {
    :young(number) => @lineage.has(number)
    :traced(versions) => versions.has(@present_origin)
  }

  if exists { slot.cells } else { none }
}

// Whether the slot's object exists in a sealed version.
pub fn Slots.has_at(self, index: u32, version: Version) -> Bool {
  claim result == @exists_at(index, version)

  roster = @roster_of(version)
  match @slots[index].lifetime {
    :young(number) => @lineage.has_at(roster.tip, number)
    :traced(versions) => versions.has(roster.origin)
  }
}

// The slot that `add` will use.
pub fn Slots.next_index(self) -> u32 { @vacant.last() else u32(@slots.size) }

pub fn Slots.add(edit self, cells: CellRange) {
  spec added = (old self).next_index()

  claim if (old self).is_sound() {
    @is_sound()
      and @has_past_of(old self)
      and @sealed_count() == (old self).sealed_count()
      and @slots.size == max(old @slots.size, added + 1)
      and added <= old @slots.size
      and @slots[added].cells == cells
      and (every index, slot in old @slots { index == added or identical(@slots[index], slot) })
      and (every version in 0..=@sealed_count() { not (old self).exists_at(added, version) })
      and every index: u32 {
        @exists_at(index, @sealed_count())
          == (index == added or (old self).exists_at(index, @sealed_count()))
      }
  }

  claim if (old self).is_sound() {
    every index: u32 {
      every generation: u32 {
        is_new = index == added and generation == @slots[added].generation
        if is_new {
          @has_issued(index, generation) and not (old self).has_issued(index, generation)
        } else if (old self).has_issued(index, generation) {
          @has_issued(index, generation)
        }
      }
    }
  }

  proof only_older_objects_exist(@lineage)

  index = @next_index()
  young = @lineage.add()
  @recent.push(index)
  if @vacant.pop() is none {
    @slots.push(Slot { cells, generation: 0, lifetime: :young(young) })
  } else {
    @slots[index] = Slot { cells, generation: @generation_of(index), lifetime: :young(young) }
  }
}

pub fn Slots.move_cells(edit self, index: u32, start: u32) {
  spec moved = old @slots[index].cells

  claim @changes_only(old self, index) and @slots[index].generation == old @slots[index].generation
  claim @slots[index].cells.start == start
    and @slots[index].cells.end == start + moved.end - moved.start
  claim if (old self).is_sound() { @is_sound() }

  edit cells = @slots[index].cells
  cells = CellRange { start, end: start + (cells.end - cells.start) }
  @update_directory(index)
}

fn Slots.update_directory(edit self, index: u32) {
  claim not @directory.lists(index) or @is_listed_rightly(index)
  claim every other: u32 {
    if other != index and @directory.lists(other) {
      (old self).directory.lists(other)
        and (@is_listed_rightly(other) or not (old self).is_listed_rightly(other))
    }
  }

  slot = @slots[index]
  if slot.generation == 0
      and slot.lifetime is :traced(:run(span))
      and span.start <= @last_start
      and span.end == open_end {
    @directory.put(index, slot.cells, is_ageless: span.start == 0)
  } else {
    @directory.remove(index)
  }
}

pub fn Slots.seal(edit self) {
  claim @sealed_count() == (old self).sealed_count() + 1
    and if (old self).is_sound() { @is_sound() }
  claim every index: u32 {
    every version in 0..=@sealed_count() {
      @exists_at(index, version) == (old self).exists_at(index, min(version, @sealed_count() - 1))
    }
  }

  @fresh_rosters.push(@present_roster())
}

pub fn Slots.restore(edit self, version: Version) {
  claim @sealed_count() == (old self).sealed_count() and if (old self).is_sound() { @is_sound() }
  claim @has_past_of(old self) and every index: u32 {
    @exists_at(index, @sealed_count()) == (old self).exists_at(index, version)
  }

  roster = @roster_of(version)
  @present_origin = roster.origin
  @lineage.return_to(roster.tip)
}

// Chooses where a collection's window starts, and lists in `recent` the objects that it has to
// review even if it doesn't trace them. `kept` has to be increasing. A trace that has no base can't
// tell which objects were lost, and a loaded past needn't be as a collection would have left it, so
// then the window has every version.
pub fn Slots.begin_collection(edit self, kept: [Version], has_base: Bool) -> Version {
  claim identical(self, Slots { ..old self, recent: @recent, last_start: @last_start })
  claim if (old self).is_sound() { @is_collecting() }

  var start: Version = 0
  while has_base and start + 1 < @first_fresh and kept.get(start + 1) == start + 1 { start += 1 }

  // An object that's absent at the start may have values on both sides that need joining, so the
  // window is widened until there's no such object.
  var step = 1
  loop {
    invariant if (old self).is_sound() { @lists_the_young() }

    if start < @last_start or not has_base { @list_recent(start) }
    if not @recent.any(index => @slots[index].lifetime.has_gap_at(start)) { break }
    start = Version(max(Int(start) - step, 0))
    step *= 2
  }

  @last_start = start
  start
}

fn Lifetime.has_gap_at(self, version: Version) -> Bool {
  self is :traced(versions)
    and not versions.has(version)
    and versions.changes_after(version)
    and versions.meets(Span { start: 0, end: version })
}

fn Slots.list_recent(edit self, start: Version) {
  claim @lists_all_since(start, @slots.size)

  @recent.clear()
  for index, slot in @slots {
    is_recent = match slot.lifetime {
      :young(_) => true
      :traced(versions) => versions is not :empty and (start == 0 or versions.changes_after(start))
    }

    if is_recent { @recent.push(u32(index)) }
  }
}

// Gives these objects the versions of the window in which they're reachable. They have to include
// the recent ones. Returns those that no version reaches, which the caller has to free.
pub fn Slots.finish_collection(
  edit self,
  objects: [u32],
  reachable_in: [VersionSet],
  present: Version,
) -> List<u32> {
  spec is_ready =
    (old self).is_collecting() and (old self).can_take(objects, reachable_in) and present < open_end

  claim @first_fresh == present and @sealed_count() == present
  claim if is_ready {
    every index in 0..@slots.size {
      every version in 0..=present { @exists_at(index, version) == @was_traced_in(index, version) }
    }
  }

  claim if is_ready {
    @is_sound() and @has_objects_of(old self) and @are_lost(result)
  }

  // Each object gets the versions that it was given, and it's returned if there are none.
  claim if is_ready {
    every index in 0..@slots.size {
      (result.has(u32(index))
          == (objects.has(u32(index)) and @slots[index].lifetime is :traced(:empty)))
        and every version in 0..=present {
          @exists_at(index, version) == (old self).will_have(objects, reachable_in, index, version)
        }
    }
  }

  var freed = List<u32>(), recent = List<u32>(), splicer = Splicer.new(@last_start)
  for at, index in objects {
    invariant if is_ready {
      @has_taken(old self, objects, reachable_in, at) and @is_sound_but_for(objects[at..])
    }

    invariant if is_ready {
      every lost: u32 {
        freed.has(lost) == (objects[..at].has(lost) and @slots[lost].lifetime is :traced(:empty))
      }
    }

    invariant if is_ready { are_distinct(freed) }
    invariant splicer.start == @last_start

    if objects.get(at + lookahead) is some(coming) { @prefetch(coming) }
    edit slot = @slots[index]
    lifetime = splicer.splice(slot.lifetime.versions(), reachable_in[at])
    slot.lifetime = :traced(lifetime)
    @update_directory(index)
    if lifetime is :empty { freed.push(index) }
    if lifetime.changes_after(@last_start) { recent.push(index) }
  }

  @recent = recent
  @lineage = Lineage.new()
  @fresh_rosters = []
  (@present_origin, @first_fresh) = (present, present)
  freed.sorted()
}

fn Lifetime.versions(self) -> VersionSet {
  match self {
    :young(_) => :empty
    :traced(versions) => versions
  }
}

// The versions in which the last collection found the object reachable.
pub fn Slots.versions_of(self, index: u32) -> VersionSet {
  claim every version: Version { result.holds(version) == @was_traced_in(index, version) }

  @slots[index].lifetime.versions()
}

// Returns the cells that the object had.
pub fn Slots.free(edit self, index: u32) -> CellRange {
  claim @changes_only(old self, index)
    and @slots[index].cells == CellRange { start: 0, end: 0 }
    and result == old @slots[index].cells
  claim @slots[index].generation > old @slots[index].generation
  claim if (old self).is_sound() and (old self).are_lost([index]) { @is_sound() }

  edit slot = @slots[index]
  slot.generation += 1
  if slot.generation < last_generation { @vacant.push(index) }
  replace(edit slot.cells, CellRange { start: 0, end: 0 })
}
