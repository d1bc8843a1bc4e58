// The marking grid, which has a box for each pair of items from different categories.
import ./race { Item, Shape }

pub type Box = blank | tick | cross

// A tick says that two items belong to one runner, and a cross says that they don't.
pub data Mark { subject: Item, other: Item, is_tick: Bool }

// The marks can't all be right.
pub data Contradiction {}

// Each box is stored twice, once in the row of each of its items.
pub type Grid { pub readonly shape: Shape, boxes: List<Box> }

pub fn Grid.new(shape: Shape) -> Grid {
  item_count = shape.runners * shape.categories
  Grid { shape, boxes: List.filled(item_count * item_count, Box.blank) }
}

fn Grid.position(self, item: Item, other: Item) -> Int {
  row = item.category * @shape.runners + item.index
  (row * @shape.categories + other.category) * @shape.runners + other.index
}

pub fn Grid.box(self, item: Item, other: Item) -> Box { @boxes[@position(item, other)] }

// The boxes in which `item` meets the items of another category.
pub fn Grid.row(self, item: Item, category: Size) -> [Box] {
  start = @position(item, Item { category, index: 0 })
  @boxes[start..start + @shape.runners]
}

// The item of that category that `item` has a tick with.
pub fn Grid.ticked(self, item: Item, category: Size) -> Item? {
  Item { category, index: try @row(item, category).find(:tick) }
}

fn Grid.write(edit self, item: Item, other: Item, box: Box) {
  @boxes[@position(item, other)] = box
  @boxes[@position(other, item)] = box
}

// Makes a mark, and returns false if it was there already. A tick also crosses out the rest of its
// row and column.
pub fn Grid.add(edit self, mark: Mark) -> Bool {
  require mark.subject.category != mark.other.category

  box: Box = if mark.is_tick { :tick } else { :cross }
  before = @box(mark.subject, mark.other)
  if before == box { return false }
  if before != :blank { fail Contradiction {} }

  if mark.is_tick {
    for index in 0..@shape.runners {
      @write(mark.subject, Item { ..mark.other, index }, :cross)
      @write(Item { ..mark.subject, index }, mark.other, :cross)
    }
  }

  @write(mark.subject, mark.other, box)
  true
}
