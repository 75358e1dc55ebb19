// The field type that the tests, the scripts in test/ and the benchmark store, and their helpers.
import bytes { Bytes }
import ../undoheap { History, Linked, ObjectId }

pub type Value = nothing | number(Int) | text(Text) | link(ObjectId) | links(List<ObjectId>)

pub Value is Linked {
  fn each_link(self, visit: fn(ObjectId)) {
    match self {
      :nothing | :number(_) | :text(_) => {}
      :link(target) => visit(target)
      :links(targets) => for target in targets { visit(target) }
    }
  }
}

pub Value is Bytes

pub fn save(history: History<Value>) -> List<u8> { history.save(value => bytes.encode(value)) }

pub fn load(saved: [u8]) -> History<Value> {
  History<Value>.load(saved, written => bytes.try_decode<Value>(written))
}

pub fn fields_of(history: History<Value>, id: ObjectId) -> List<Value> {
  List.filled_by(history.field_count(id), field => copy history.get(id, field))
}

// These write and read the root's first field.
pub fn hold(edit history: History<Value>, value: Value) { history.set(history.root(), 0, value) }
pub fn held(history: History<Value>) -> Value { history.get(history.root(), 0) }
