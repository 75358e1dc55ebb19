// The plain version of the log: each field has its own list of overwritten values, and every
// operation goes through all the fields at once. It says what `log_size` has to be at any time.
import ../undoheap { ObjectId }
import ./values { Value }

// A value that the versions from start up to, but not including, end held.
type Held { value: Value, start: Int, end: Int }
type Field { value: Value, since: Int, past: List<Held> }

pub type PlainLog { objects: Map<ObjectId, List<Field>>, present: Int }

pub fn PlainLog.new() -> PlainLog { PlainLog { objects: Map(), present: 0 } }

pub fn PlainLog.entry_count(self) -> Int {
  var count = 0
  for _, fields in @objects { count += fields.sum(field => field.past.size) }
  count
}

pub fn PlainLog.count_values(self) -> Map<Value, Int> {
  var counts = Map<Value, Int>()
  for _, fields in @objects {
    for field in fields {
      counts.increment(field.value)
      for held in field.past { counts.increment(held.value) }
    }
  }

  counts
}

pub fn PlainLog.create(edit self, id: ObjectId, values: [Value]) {
  @objects[id] = values.map(value => Field { value, since: @present, past: [] })
}

pub fn PlainLog.set(edit self, id: ObjectId, field: Int, value: Value) {
  edit fields = @objects.get(id) else panic("the object was created")
  fields[field].overwrite(value, @present)
}

fn Field.overwrite(edit self, value: Value, present: Int) {
  if @since < present {
    @past.push(Held { value: @value, start: @since, end: present })
  }

  (@value, @since) = (value, present)
}

pub fn PlainLog.seal(edit self) {
  for _, edit fields in @objects {
    for edit field in fields {
      last = field.past.last() else continue
      if last.end == @present and last.value == field.value {
        field.since = last.start
        field.past.pop()
      }
    }
  }

  @present += 1
}

pub fn PlainLog.restore(edit self, version: Int) {
  for _, edit fields in @objects {
    for edit field in fields {
      held = field.past.first_where(held => held.start <= version < held.end) else continue
      if held.value != field.value { field.overwrite(copy held.value, @present) }
    }
  }
}

// `kept` is increasing, and `shows` is given an object and a version's new number.
pub fn PlainLog.collect(edit self, kept: [Int], shows: fn(ObjectId, Int) -> Bool) {
  versions = kept + [@present]
  @objects.retain((id, _) => any_between(0, versions.size, version => shows(id, version)))
  for id, edit fields in @objects {
    for edit field in fields {
      field.past.push(Held { value: field.value, start: field.since, end: @present + 1 })
      var wanted = List<Held>()
      for held in field.past {
        var start = versions.count(version => version < held.start)
        end = versions.count(version => version < held.end)
        if not any_between(start, end, version => shows(id, version)) { continue }
        if wanted.last() is some(last) and last.value == held.value {
          start = last.start
          wanted.pop()
        }

        wanted.push(Held { value: held.value, start, end })
      }

      newest = wanted.pop() else panic("some version shows the object")
      field = Field { value: newest.value, since: newest.start, past: wanted }
    }
  }

  @present = kept.size
}

fn any_between(start: Int, end: Int, passes: fn(Int) -> Bool) -> Bool {
  for number in start..end {
    if passes(number) { return true }
  }

  false
}
