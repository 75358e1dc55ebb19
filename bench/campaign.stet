// The load that the package was tuned for: a campaign tracker's years of weekly play.
import random
import ../tests/values { Value }
import ../undoheap { Bookmark, History, ObjectId }

// The defaults are the numbers that it was tuned for.
pub data Plan {
  session_count: Int = 520,
  moves_per_session: Int = 2000,
  recent_moves: Int = 1000,
  holder_count: Int = 50_000,
  map_width: Int = 400,
  map_height: Int = 250,
  quest_count: Int = 5000,
}

// The checksum covers all that was read in the past, and the history's size after each session.
pub data Outcome { object_count: Int, log_size: Int, checksum: Int }

// A holder is a character or a place. It has a name, and then these fields.
const holder_note = 1
const holder_items = 2
const holder_numbers = 3
const number_count = 4

// An item has a name, a weight and its holder.
const item_holder = 2

// A tile has a neighbor on each side, and then its terrain.
const east = 0
const south = 1
const west = 2
const north = 3

// A quest has a title and two neighbors. The log has a blank entry at each end, which never moves.
const quest_before = 1
const quest_after = 2

type Tracker {
  plan: Plan,
  history: History<Value>,
  rng: random.Rng,
  holders: List<ObjectId> = [],
  tiles: List<ObjectId> = [],
  quests: List<ObjectId> = [],
  // The moves that led to the present, without those that were undone.
  moves: List<Bookmark> = [],
  endings: List<Bookmark> = [],
  checksum: Int = 0,
}

pub fn play(plan: Plan) -> Outcome {
  play_with_breaks(plan, (_, edit _history) => {})
}

// Calls `take_break` after each session. They're numbered from 1.
pub fn play_with_breaks<E>(
  plan: Plan,
  take_break: fn(Int, edit History<Value>) fails E,
) -> Outcome {
  history = History<Value>.new([:nothing, :nothing, :nothing])
  var tracker = Tracker { plan, history, rng: random.new(1) }
  tracker.build_world()
  for session in 1..=plan.session_count {
    tracker.play_session()
    if session % 13 == 0 { tracker.collect() }
    take_break(session, edit tracker.history)
    tracker.add_to_checksum(tracker.history.object_count)
    tracker.add_to_checksum(tracker.history.log_size())
  }

  Outcome {
    object_count: tracker.history.object_count,
    log_size: tracker.history.log_size(),
    checksum: tracker.checksum,
  }
}

fn Tracker.build_world(edit self) {
  root = @history.root()
  for index in 0..@plan.holder_count { @add_holder(index) }
  @history.set(root, 0, :links(@holders))
  @build_map()
  @history.set(root, 1, :link(@tiles[0]))
  @build_quest_log()
  @history.set(root, 2, :link(@quests[0]))
  @moves.push(@history.mark())
}

fn Tracker.add_holder(edit self, index: Int) {
  var fields: List<Value> = [:text("Character {index}"), :text(""), :links([])]
  for _ in 0..number_count { fields.push(:number(@rng.below(100))) }
  holder = @history.create(fields)
  @holders.push(holder)
  for _ in 0..@rng.below(6) { @make_item(holder) }
}

fn Tracker.build_map(edit self) {
  width = @plan.map_width
  for tile in 0..width * @plan.map_height {
    @tiles.push(@history.create([:nothing, :nothing, :nothing, :nothing, :number(@rng.below(9))]))
    if tile % width > 0 { @set_door(tile - 1, east, is_open: true) }
    if tile >= width { @set_door(tile - width, south, is_open: true) }
  }
}

fn Tracker.set_door(edit self, tile: Int, side: Int, is_open: Bool) {
  (step, other_side) = if side == east { (1, west) } else { (@plan.map_width, north) }
  (here, there) = (@tiles[tile], @tiles[tile + step])

  // A tile that was walled in at the last collection is no longer part of the world.
  if not @history.has(here) or not @history.has(there) { return }
  @history.set(here, side, if is_open { :link(there) } else { :nothing })
  @history.set(there, other_side, if is_open { :link(here) } else { :nothing })
}

fn Tracker.build_quest_log(edit self) {
  for index in 0..@plan.quest_count + 2 {
    @quests.push(@history.create([:text("Quest {index}"), :nothing, :nothing]))
    if index > 0 { @join_quests(@quests[index - 1], @quests[index]) }
  }
}

fn Tracker.join_quests(edit self, first: ObjectId, second: ObjectId) {
  @history.set(first, quest_after, :link(second))
  @history.set(second, quest_before, :link(first))
}

fn Tracker.play_session(edit self) {
  look_back_after = @rng.below(@plan.moves_per_session)
  for move in 0..@plan.moves_per_session {
    @make_move()
    @moves.push(@history.mark())
    if @rng.below(20) == 0 { @undo() }
    if move == look_back_after { @look_back() }
  }

  @endings.push(@latest_move())
}

fn Tracker.latest_move(self) -> Bookmark { @moves[@moves.size - 1] }
fn Tracker.any_holder(edit self) -> ObjectId { @holders[@rng.below(@holders.size)] }

fn Tracker.make_move(edit self) {
  holder = @any_holder()
  match @rng.below(2000) {
    0..=49 => @toggle_door()
    50..=69 => @move_quest()
    70..=269 => @make_item(holder)
    270..=469 => if @take_item(holder) is some(item) { @hand_over(item, @any_holder()) }
    470..=669 => _ = @take_item(holder)
    670..=899 => @history.set(holder, holder_note, :text("Last seen on day {@rng.below(3650)}"))
    else => for _ in 0..@rng.between(1, 4) { @change_number(holder) }
  }
}

fn Tracker.change_number(edit self, holder: ObjectId) {
  field = holder_numbers + @rng.below(number_count)
  :number(number) = @history.get(holder, field) else panic("this field holds a number")
  @history.set(holder, field, :number(number + @rng.between(-10, 10)))
}

fn Tracker.items_of(self, holder: ObjectId) -> List<ObjectId> {
  :links(items) = @history.get(holder, holder_items) else panic("a holder has a list of items")
  items
}

fn Tracker.make_item(edit self, holder: ObjectId) {
  name = "Item {@rng.below(100_000)}"
  @add_item(holder, @history.create([:text(name), :number(@rng.below(50)), :link(holder)]))
}

fn Tracker.hand_over(edit self, item: ObjectId, holder: ObjectId) {
  @history.set(item, item_holder, :link(holder))
  @add_item(holder, item)
}

fn Tracker.add_item(edit self, holder: ObjectId, item: ObjectId) {
  @history.set(holder, holder_items, :links(@items_of(holder) + [item]))
}

fn Tracker.take_item(edit self, holder: ObjectId) -> ObjectId? {
  var items = @items_of(holder)
  if items.is_empty() { return none }
  item = items.remove(@rng.below(items.size))
  @history.set(holder, holder_items, :links(items))
  item
}

fn Tracker.toggle_door(edit self) {
  tile = @rng.below(@plan.map_height - 1) * @plan.map_width + @rng.below(@plan.map_width - 1)
  side = if @rng.below(2) == 0 { east } else { south }
  if not @history.has(@tiles[tile]) { return }
  @set_door(tile, side, is_open: @history.get(@tiles[tile], side) is :nothing)
}

fn Tracker.neighbor(self, quest: ObjectId, side: Int) -> ObjectId {
  :link(neighbor) = @history.get(quest, side) else panic("a quest has two neighbors")
  neighbor
}

fn Tracker.move_quest(edit self) {
  quest = @quests[@rng.between(1, @plan.quest_count)]
  anchor = @quests[@rng.between(0, @plan.quest_count)]
  if anchor == quest { return }
  @join_quests(@neighbor(quest, quest_before), @neighbor(quest, quest_after))
  @join_quests(quest, @neighbor(anchor, quest_after))
  @join_quests(anchor, quest)
}

fn Tracker.undo(edit self) {
  remaining = max(@moves.size - @rng.between(1, 5), 1)
  @history.return_to(@moves[remaining - 1])
  if @rng.below(2) == 0 { @history.return_to(@latest_move()) } else { @moves.truncate(remaining) }
}

// Reads a hundred holders and their items, about 350 objects, at an earlier session's ending.
fn Tracker.look_back(edit self) {
  ending = @rng.choice(@endings) else return
  @history.return_to(ending)
  for _ in 0..100 {
    holder = @any_holder()
    @read_object(holder)
    for item in @items_of(holder) { @read_object(item) }
  }

  @history.return_to(@latest_move())
}

fn Tracker.read_object(edit self, id: ObjectId) {
  for field in 0..@history.field_count(id) {
    @add_to_checksum(match @history.get(id, field) {
      :nothing => 0
      :number(number) => number
      :text(text) => text.bytes.sum(byte => Int(byte))
      :link(target) => @history.field_count(target)
      :links(targets) => targets.size
    })
  }
}

fn Tracker.add_to_checksum(edit self, number: Int) { @checksum = @checksum *% 1_000_003 +% number }

fn Tracker.collect(edit self) {
  @moves.remove_range(0, max(@moves.size - @plan.recent_moves, 0))
  @history.collect(@endings + @moves)
}
