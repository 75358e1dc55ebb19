// Tells whether one object exists whenever another does, through a span of moments.
//
// A traced object exists at the moments whose origin is in its set. For the young ones, think of a
// tree for each origin, which has the lineage that grew from it. Each moment hangs from its tip,
// and gets a place in depth-first order. So a young object exists at one run of places.

part of slots

// An origin or a young object, and the places of the moments that hang from it or below it.
type Node { origin: Version = 0, first_place: u32 = 0, moment_count: u32 = 0 }

// The nodes are the origins, and then the young objects.
pub type Presence { origins: Timeline, places: Timeline, nodes: List<Node>, origin_count: Size }

// It fails if a young object is at moments with different origins, which no calls can bring about.
pub fn Presence.of(slots: Slots) -> Presence fails LoadProblem {
  origin_count = Int(slots.first_fresh) + 1
  rosters = slots.rosters()
  var nodes = List.filled(origin_count + slots.lineage.count, Node {})
  for roster in rosters {
    nodes[roster.node(origin_count)].add_moments(roster.origin, 1)
  }

  // A child is newer than its parent. Its places are first counted from its parent's.
  parent_tips = slots.lineage.parent_tips()
  for number, tip in reverse parent_tips {
    child = nodes[origin_count + number]
    if child.moment_count == 0 { continue }
    parent = Roster { origin: child.origin, tip }.node(origin_count)
    nodes[origin_count + number].first_place = nodes[parent].moment_count
    nodes[parent].add_moments(child.origin, child.moment_count)
  }

  for origin in 1..origin_count { nodes[origin].first_place = nodes[origin - 1].places().end }
  for number, tip in parent_tips {
    parent = Roster { origin: nodes[origin_count + number].origin, tip }.node(origin_count)
    nodes[origin_count + number].first_place += nodes[parent].first_place
  }

  Presence {
    origins: Timeline.new(rosters.map(roster => roster.origin)),
    places: Timeline.new(rosters.map(roster => nodes[roster.node(origin_count)].first_place)),
    nodes,
    origin_count,
  }
}

// Each moment's roster. The present's comes last.
fn Slots.rosters(self) -> List<Roster> {
  List.filled_by(@present(), version => @roster_of(Version(version))) + [@present_roster()]
}

fn Roster.node(self, origin_count: Size) -> Int {
  if @tip == 0 { @origin } else { origin_count + @tip - 1 }
}

fn Node.add_moments(edit self, origin: Version, count: u32) fails LoadProblem {
  if @moment_count > 0 and origin != @origin { fail :damaged }
  @origin = origin
  @moment_count += count
}

fn Node.places(self) -> Span {
  Span { start: @first_place, end: @first_place + @moment_count }
}

// Whether each of the moments that has the source has the target too.
pub fn Presence.accompanies(self, slots: Slots, moments: Span, source: u32, target: u32) -> Bool {
  @implies(moments, slots.slots[source].lifetime, slots.slots[target].lifetime)
}

pub fn Presence.is_absent(self, slots: Slots, moments: Span, object: u32) -> Bool {
  @implies(moments, slots.slots[object].lifetime, :traced(:empty))
}

pub fn Presence.is_present(self, slots: Slots, moments: Span, object: u32) -> Bool {
  always = VersionSet.of(Span { start: 0, end: open_end })
  @implies(moments, :traced(always), slots.slots[object].lifetime)
}

fn Presence.implies(self, moments: Span, given: Lifetime, needed: Lifetime) -> Bool {
  match (given, needed) {
    (:traced(source), :traced(target)) => @origins.implies(moments, source, target)
    (:young(source), :young(target)) =>
      @implies_places(moments, @young(source).places(), @young(target).places())
    (:young(source), :traced(target)) => target.has(@young(source).origin)
      or @implies_places(moments, @young(source).places(), Span { start: 0, end: 0 })
    (:traced(source), :young(target)) => {
      // The source's moments all have to have the target's origin, and so are all of that origin's.
      origin = @young(target).origin
      @origins.implies(moments, source, VersionSet.of(Span { start: origin, end: origin + 1 }))
        and (not source.has(origin)
          or @implies_places(moments, @nodes[origin].places(), @young(target).places()))
    }
  }
}

fn Presence.young(self, number: u32) -> Node { @nodes[@origin_count + number] }

fn Presence.implies_places(self, moments: Span, given: Span, needed: Span) -> Bool {
  @places.implies(moments, VersionSet.of(given), VersionSet.of(needed))
}
