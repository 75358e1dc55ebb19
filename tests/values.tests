// The field type that the tests store.
import bytes { Bytes }
import ../undoheap { History, Linked, ObjectId }

pub type Value = number(Int) | text(Text) | link(ObjectId) | links(List<ObjectId>)

pub Value is Linked {
  fn each_link(self, visit: fn(ObjectId)) {
    match self {
      :number(_) | :text(_) => {}
      :link(target) => visit(target)
      :links(targets) => for target in targets { visit(target) }
    }
  }
}

pub Value is Bytes

pub fn save(history: History<Value>) -> List<u8> { history.save(value => bytes.encode(value)) }

pub fn load(saved: [u8]) -> History<Value> {
  History<Value>.load(saved, written => bytes.try_decode<Value>(written))
}
