// Each run plays one session, and carries on from the file that the last run left.
import bytes { Bytes }
import crc { crc32 }
import io
import ../undoheap { Bookmark, History, Linked, ObjectId }

type Field = nothing | text(Text) | link(ObjectId)
Field is Bytes

Field is Linked {
  fn each_link(self, visit: fn(ObjectId)) {
    if self is :link(target) { visit(target) }
  }
}

// Put any ids and bookmarks that you store in here. The file's checksum then covers them, and a
// crash can't leave them newer or older than the history.
data Campaign is Bytes { history: List<u8>, endings: List<Bookmark> }

data NotACampaign {}

NotACampaign is Shown {
  fn text(self) -> Text { "the file is damaged, or isn't a campaign" }
}

fn new_campaign() -> (History<Field>, List<Bookmark>) { (History<Field>.new([:nothing]), []) }

fn encode(history: History<Field>, endings: List<Bookmark>) -> List<u8> {
  campaign = Campaign { history: history.save(field => bytes.encode(field)), endings }
  var file = bytes.encode(campaign)
  file.put_le32(crc32(0, file))
  file
}

fn decode(file: [u8]) -> (History<Field>, List<Bookmark>) {
  // The checksum shows a changed byte, and decoding refuses a Campaign that's too short or long.
  end = file.size - 4
  if end < 0 or file.le32(end) != crc32(0, file[..end]) { fail NotACampaign {} }
  campaign = bytes.try_decode<Campaign>(file[..end]) else fail NotACampaign {}
  history = History<Field>.load(campaign.history, written => bytes.try_decode<Field>(written))
  (history, campaign.endings)
}

fn main() {
  var (history, endings) = new_campaign()
  hero = history.root()

  // Other runs wait from the reading until the saving, so that none overwrites this session.
  io.update("campaign.save", saved => {
    (history, endings) = if saved is some(file) { decode(file) } else { new_campaign() }
    history.set(hero, 0, :link(history.create([:text("treasure {endings.size + 1}")])))
    endings.push(history.mark())
    encode(history, endings)
  })

  for ending in endings {
    history.return_to(ending)
    if history.get(hero, 0) is :link(item) { Console.print("{history.get(item, 0)}") }
  }
}
