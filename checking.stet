// The check that a loaded history is whole. Each moment has to have the root, a value in each field
// of each of its objects, and all that those values link to. It goes by links, and not by moments.

part of undoheap

// A span in which a field has no value counts as a link to this, which no slot is numbered.
const nowhere: u32 = max_count

// `twins` has a slot for each slot, with the same lifetime.
fn History.check_moments(self, twins: [u32]) fails LoadProblem {
  presence = Presence.of(@slots)
  sealed = Span { start: 0, end: @fields.present() }
  now = Span { start: sealed.end, end: sealed.end + 1 }
  if not @is_stored(@root())
      or not presence.is_present(@slots, Span { start: 0, end: now.end }, @root().slot) {
    fail :damaged
  }

  for link in joined(@stored_links(twins)) {
    if not @can_follow(presence, link, link.versions.within(sealed)) { fail :damaged }

    // While a return is postponed, the present has that version's values but its own objects.
    if link.versions.has(@fields.shown_version()) and not @can_follow(presence, link, now) {
      fail :damaged
    }
  }
}

fn History.can_follow(self, presence: Presence, link: Link, moments: Span) -> Bool {
  if link.target == nowhere { return presence.is_absent(@slots, moments, link.source) }
  presence.accompanies(@slots, moments, link.source, link.target)
}

fn History.is_stored(self, id: ObjectId) -> Bool {
  @slots.slots.get(id.slot) is some(slot) and slot.generation == id.generation and slot.is_in_use()
}

// Lists the links of all the values, between their objects' twins. A collection also reads values
// that no moment shows, so even those may only link to objects that are stored.
fn History.stored_links(self, twins: [u32]) -> List<Link> fails LoadProblem {
  var found = List<Link>(), joiner = LinkJoiner.new(), are_stored = true
  for cell in 0..u32(@fields.cell_count()) {
    source = twins[@fields.owner_of(cell)]
    @fields.each_gap(cell, versions => found.push(Link { source, target: nowhere, versions }))
    @fields.each_stored_value(cell, (value, since) => {
      value.each_link(target => if @is_stored(target) {
        joiner.add_link(twins[target.slot])
      } else {
        are_stored = false
      })

      joiner.end_value(source, since)
    })

    joiner.drain(link => if link.target != source { found.push(link) })
  }

  if not are_stored { fail :damaged }
  found
}

// Joins links that have the same ends and overlap. Two regions with large sets of moments may have
// many links between them, and those sets are then compared only once.
fn joined(take found: List<Link>) -> List<Link> {
  found.sort_by(link => (link.source, link.target, link.versions.start))
  var size: Size = 0
  for at in 0..found.size {
    link = found[at]
    if edit found[..size].last() is some(last)
        and (last.source, last.target) == (link.source, link.target)
        and link.versions.start <= last.versions.end {
      last.versions.end = max(last.versions.end, link.versions.end)
    } else {
      found[size] = link
      size += 1
    }
  }

  found.truncate(size)
  found
}
