// Laws about many calls in a row, for fields that hold links. It's only here for its proofs.
import bytes { Bytes }
import ./internals/envelope { a_changed_byte_is_seen }
import ./undoheap { Bookmark, History, Linked, LoadProblem, ObjectId, Problem }

pub type Field = text(Text) | link(ObjectId) | links(List<ObjectId>)

Field is Bytes

pub Field is Linked {
  fn each_link(self, visit: fn(ObjectId)) {
    match self {
      :text(_) => {}
      :link(target) => visit(target)
      :links(targets) => for target in targets { visit(target) }
    }
  }
}

// Whether the field links only to objects that exist at the moment.
spec fn Field.has_targets_at(self, history: History<Field>, moment: Int) -> Bool {
  match self {
    :text(_) => true
    :link(target) => history.has_at(moment, target)
    :links(targets) => every target in targets { history.has_at(moment, target) }
  }
}

spec fn links_lead_somewhere(history: History<Field>) -> Bool {
  every moment in 0..=history.present() {
    every id: ObjectId {
      every field: Int {
        if history.field_at(moment, id, field) is some(value) {
          value.has_targets_at(history, moment)
        }
      }
    }
  }
}

pub fn start(root_fields: List<Field>) -> History<Field> fails Problem {
  claim if root_fields.size < 4_000_000_000 and every value in root_fields { value is :text(_) } {
    succeeds
  }

  claim if succeeds { result.is_sound() and links_lead_somewhere(result) }

  History<Field>.new(root_fields)
}

// A value is refused for its links only if one of them leads nowhere.
pub fn store(edit history: History<Field>, id: ObjectId, field: Int, value: Field) fails Problem {
  spec before = old history
  spec now = before.present()

  claim if before.is_sound() {
    succeeds == (before.field_at(now, id, field) is not none and value.has_targets_at(before, now))
  }

  history.set(id, field, value)
}

pub fn add(edit history: History<Field>, values: List<Field>) -> ObjectId fails Problem {
  spec before = old history

  claim if before.is_sound() {
    (fails :dangling_link)
      == any value in values { not value.has_targets_at(before, before.present()) }
  }

  // A proof only knows the answer of a check that it has seen return.
  for at, value in values {
    invariant if history.is_sound() {
      every checked in values[..at] {
        history.is_dangling(checked) returns _
          and history.is_dangling(checked) != checked.has_targets_at(history, history.present())
      }
    }

    _ = is_dangling(history, value)
  }

  history.create(values)
}

// An object that exists both then and now is put back unless one of its links would lead nowhere.
pub fn put_back(edit history: History<Field>, id: ObjectId, bookmark: Bookmark) fails Problem {
  spec before = old history
  spec now = before.present()

  claim if before.is_sound() {
    every moment in 0..now {
      if before.is_marked(moment, bookmark)
          and before.has_at(moment, id)
          and before.has_at(now, id) {
        succeeds == every field: Int {
          if before.field_at(moment, id, field) is some(value) { value.has_targets_at(before, now) }
        }
      }
    }
  }

  check_links_at(history, id, bookmark) catch _ {}
  history.put_back(id, bookmark)
}

// As in `add`, the proof has to see each check return.
fn check_links_at(history: History<Field>, id: ObjectId, bookmark: Bookmark) fails Problem {
  claim every moment in 0..history.present() {
    if history.is_sound() and history.is_marked(moment, bookmark) {
      every field: Int { was_checked(history, history.field_at(moment, id, field)) }
    }
  }

  var visitor = copy history
  visitor.return_to(bookmark)
  for field in 0..visitor.field_count(id) {
    invariant if history.is_sound() {
      every earlier in 0..field {
        was_checked(history, visitor.field_at(visitor.present(), id, earlier))
      }
    }

    _ = is_dangling(history, visitor.get(id, field))
  }
}

spec fn was_checked(history: History<Field>, field: Field?) -> Bool {
  if field is some(value) {
    history.is_dangling(value) returns _
      and history.is_dangling(value) != value.has_targets_at(history, history.present())
  }
}

fn is_dangling(history: History<Field>, value: Field) -> Bool {
  claim history.is_dangling(value) returns _ and result == history.is_dangling(value)
  claim if history.is_sound() { result != value.has_targets_at(history, history.present()) }

  history.is_dangling(value)
}

pub type Call =
  | create(List<Field>)
  | set(ObjectId, Int, Field)
  | mark
  | return_to(Bookmark)
  | put_back(ObjectId, Bookmark)

// Whatever is called, and whether or not it's refused, no bookmark's moment changes, and no link
// comes to lead nowhere.
pub fn play(edit history: History<Field>, calls: [Call]) {
  claim if (old history).is_sound() { goes_on_from(history, old history) }

  for call in calls {
    make(edit history, call) catch _ {}
  }
}

spec fn goes_on_from(history: History<Field>, earlier: History<Field>) -> Bool {
  history.carries_on(earlier) and if links_lead_somewhere(earlier) { links_lead_somewhere(history) }
}

fn make(edit history: History<Field>, call: Call) fails Problem {
  claim if (old history).is_sound() { goes_on_from(history, old history) }

  match call {
    :create(values) => _ = add(edit history, values)
    :set(id, field, value) => store(edit history, id, field, value)
    :mark => _ = history.mark()
    :return_to(bookmark) => history.return_to(bookmark)
    :put_back(id, bookmark) => put_back(edit history, id, bookmark)
  }
}

// Going back undoes any calls, including other returns.
pub fn play_and_undo(edit history: History<Field>, calls: [Call]) fails Problem {
  spec before = old history

  claim if before.is_sound() and before.present() < 4_000_000_000 and before.has_serials_left() {
    succeeds and history.shows_all_alike(history.present(), before, before.present())
  }

  bookmark = history.mark()
  play(edit history, calls)
  history.return_to(bookmark)
}

pub data Session { calls: List<Call>, keep: List<Bookmark> }

// Nor do collections change what a kept bookmark shows, apart from dropping objects, and no id is
// ever issued again. It returns whether each trace kept its claim, which is only tested.
pub fn collect_and_undo(edit history: History<Field>, sessions: [Session]) -> ProofOnly<Bool>
    fails Problem {
  spec before = old history

  claim if succeeds and result and before.is_sound() {
    history.shows_part_of(history.present(), before, before.present())
      and history.has_issued_all_of(before)
  }

  bookmark = history.mark()
  spec var were_traced_well = true
  for session in sessions {
    invariant if before.is_sound() and were_traced_well { remembers(history, bookmark, before) }

    play(edit history, session.calls)
    prove if before.is_sound() and were_traced_well { remembers(history, bookmark, before) }
    history.collect(session.keep + [bookmark])
    spec were_traced_well = were_traced_well and history.was_traced_well
  }

  history.return_to(bookmark)
  proof_only(were_traced_well)
}

// It has the bookmark, which shows some of what was the earlier history's present.
spec fn remembers(history: History<Field>, bookmark: Bookmark, earlier: History<Field>) -> Bool {
  history.is_sound() and history.has_issued_all_of(earlier) and any moment in 0..history.present() {
    history.is_marked(moment, bookmark)
      and history.shows_part_of(moment, earlier, earlier.present())
  }
}

pub type Damage = cut(Size) | add(List<u8>) | change(Size, u8)

// A save that was damaged in one of these ways only loads if that left it as it was.
pub fn save_damage_and_load(history: History<Field>, damage: Damage) -> Bool fails LoadProblem {
  claim if succeeds { result }

  saved = history.save(value => bytes.encode(value))
  var damaged = copy saved
  match damage {
    :cut(size) => damaged.truncate(size)
    :add(extra) => damaged.extend(extra)
    :change(at, byte) => damaged[at] = byte
  }

  proof if damage is :change(at, byte) and byte != saved[at] {
    a_changed_byte_is_seen(saved, damaged, at)
  }

  _ = History<Field>.load(damaged, written => bytes.try_decode<Field>(written))
  damaged == saved
}
