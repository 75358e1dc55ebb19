// The field type that the tests store.
import ../undoheap { Linked, ObjectId }

pub type Value = number(Int) | text(Text) | link(ObjectId) | links(List<ObjectId>)

pub Value is Linked {
  fn each_link(self, visit: fn(ObjectId)) {
    match self {
      :number(_) | :text(_) => {}
      :link(target) => visit(target)
      :links(targets) => for target in targets { visit(target) }
    }
  }
}
