// Each run plays one session, and carries on from the file that the last run left.
import bytes { Bytes }
import io
import ../undoheap { Bookmark, History, Linked, ObjectId }

type Field = nothing | text(Text) | link(ObjectId)
Field is Bytes

Field is Linked {
  fn each_link(self, visit: fn(ObjectId)) {
    if self is :link(target) { visit(target) }
  }
}

// These share a file, so that a crash can't leave one of them newer than the other.
data Campaign is Bytes { history: List<u8>, endings: List<Bookmark> }

data NotACampaign {}

fn save(history: History<Field>, endings: List<Bookmark>) {
  campaign = Campaign { history: history.save(field => bytes.encode(field)), endings }
  io.save("campaign.save", bytes.encode(campaign))
}

fn load_or_start() -> (History<Field>, List<Bookmark>) {
  file = io.read("campaign.save") catch io.Error { reason: :missing, .. } {
    return (History<Field>.new([:nothing]), [])
  }

  campaign = bytes.try_decode<Campaign>(file) else fail NotACampaign {}
  history = History<Field>.load(campaign.history, written => bytes.try_decode<Field>(written))
  (history, campaign.endings)
}

fn main() {
  var (history, endings) = load_or_start()
  hero = history.root()
  history.set(hero, 0, :link(history.create([:text("treasure {endings.size + 1}")])))
  endings.push(history.mark())
  save(history, endings)

  for ending in endings {
    history.return_to(ending)
    if history.get(hero, 0) is :link(item) { Console.print("{history.get(item, 0)}") }
  }
}
