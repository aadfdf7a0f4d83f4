// A slow and plain row-by-row packing, with none of the real one's shortcuts. The real one may get
// better than this, but never worse.
import random
import sim
import ./items { Dimensions, Item, Strength }
import ./openings { Door }
import ./packing { pack }
import ./samples { item, open_front, size }

// Where a gap is makes no difference to what fits in it, so this keeps only its size.
data Gap { width: Int, depth: Int, height: Int, is_row: Bool }

fn Gap.holds(self, piece: Dimensions) -> Bool {
  piece.width <= @width and piece.depth <= @depth and piece.height <= @height
}

// What's above, beside and in front of a piece in the gap's corner. Some may have no volume.
fn Gap.around(self, piece: Dimensions, strength: Strength) -> List<Gap> {
  headroom = if strength is :fragile { 0 } else { @height - piece.height }
  [
    Gap { width: piece.width, depth: piece.depth, height: headroom, is_row: false },
    Gap {
      width: @width - piece.width,
      depth: if @is_row { @depth } else { piece.depth },
      height: @height,
      is_row: true,
    },
    Gap {
      width: if @is_row { piece.width } else { @width },
      depth: @depth - piece.depth,
      height: @height,
      is_row: false,
    },
  ]
}

type Preference = most_pieces | narrow | shallow | standing

// An upright piece stays as it came through the door, unless the unit has room to turn it.
fn turns_inside(listed: Item, room: Dimensions, door: Door) -> List<Dimensions> {
  if not listed.upright { return listed.orientations() }
  carried_in =
    listed.orientations().filter(it => it.width <= door.width and it.height <= door.height)
  diagonal = F64(listed.size.width).hypot(F64(listed.size.depth))
  if diagonal > F64(room.width) or diagonal > F64(room.depth) { return carried_in }
  carried_in + carried_in.map(it => size(it.depth, it.width, it.height))
}

fn Gap.best_turn(
  self,
  listed: Item,
  turns: [Dimensions],
  pieces: Int,
  preference: Preference,
) -> Dimensions? {
  turns.filter(turned => @holds(turned)).min_by(turned => {
    room_for = (@width / turned.width) * (@depth / turned.depth) * (@height / turned.height)
    without_room = if preference is :most_pieces | :standing {
      max(pieces - room_for, 0)
    } else {
      0
    }

    tie_breaker = if preference is :narrow | :standing { turned.width } else { turned.depth }
    is_laid_down = preference is :standing and turned.height != listed.size.height
    (is_laid_down, without_room, turned.width * turned.depth, tie_breaker)
  })
}

fn pieces_left_over(in_order: [Item], room: Dimensions, door: Door, preference: Preference) -> Int {
  Dimensions { width, depth, height } = room
  var gaps: List<Gap> = [Gap { width, depth, height, is_row: false }], left_over = 0
  for listed in in_order {
    turns = turns_inside(listed, room, door)
    for pieces in reverse 1..listed.quantity + 1 {
      at = gaps.find_where(
        gap => gap.best_turn(listed, turns, pieces, preference) is not none
      ) else {
        left_over += pieces
        break
      }

      turned = gaps[at].best_turn(listed, turns, pieces, preference) else panic("it was just found")
      gaps = gaps[..at] + gaps[at].around(turned, listed.strength) + gaps[at + 1..]
    }
  }

  left_over
}

// The list with its like lines joined in the first one's place.
fn joined(belongings: [Item]) -> List<Item> {
  var lines = List<Item>()
  for next in belongings {
    if lines.find_where(line => Item { ..line, name: next.name, quantity: next.quantity } == next)
        is some(at) {
      lines[at].quantity += next.quantity
    } else {
      lines.push(next)
    }
  }

  lines
}

fn fewest_left_over(belongings: [Item], room: Dimensions, door: Door) -> Int {
  by_size = joined(belongings).sorted_by(it => -it.size.width * it.size.depth * it.size.height)
  sturdy_first = by_size.sorted_by(it => it.strength is :fragile)
  var fewest = Int.max_value()
  for preference in Preference.all {
    fewest = min(fewest, pieces_left_over(by_size, room, door, preference))
    fewest = min(fewest, pieces_left_over(sturdy_first, room, door, preference))
  }

  fewest
}

fn any_size(edit rng: random.Rng, least: Size, span: Size) -> Dimensions {
  size(least + rng.below(span), least + rng.below(span), least + rng.below(span))
}

// The sizes are such that a list often nearly fits, since that's when the ways of packing differ.
test "the packing leaves no more over than a plain one" (seed: u32) {
  var rng = random.new(seed)
  for _ in 0..40 {
    belongings = List.filled_by(1 + rng.below(8), _ => {
      strength: Strength = if rng.below(3) == 0 { :fragile } else { :bears_weight }
      item(any_size(edit rng, 1, 12), 1 + rng.below(6), rng.below(3) == 0, strength)
    })

    room = any_size(edit rng, 8, 20)
    for door in [open_front, Door { width: 4 + rng.below(8), height: 8 + rng.below(8) }] {
      expect pack(belongings, room, door).left_over.sum()
        <= fewest_left_over(belongings, room, door)
    }
  }
}

// The lines have few shapes, and some of the same volume, so that like ones come between others
// that are nearly alike.
test "however like things are split among lines, they're packed as well as on one" (seed: u32) {
  var rng = random.new(seed)
  for _ in 0..40 {
    (shape, other) = (any_size(edit rng, 2, 8), any_size(edit rng, 1, 12))
    shapes = [shape, shape, size(shape.height, shape.width, shape.depth), other]
    belongings = List.filled_by(2 + rng.below(8), at => {
      strength: Strength = if rng.below(5) == 0 { :fragile } else { :bears_weight }
      line = item(shapes[rng.below(4)], 1 + rng.below(8), rng.below(5) == 0, strength)
      Item { ..line, name: "line {at}" }
    })

    room = any_size(edit rng, 8, 16)
    for door in [open_front, Door { width: 4 + rng.below(8), height: 8 + rng.below(8) }] {
      left_over = pack(belongings, room, door).left_over.sum()
      expect left_over <= pack(joined(belongings), room, door).left_over.sum()
      expect left_over <= fewest_left_over(belongings, room, door)
    }
  }
}
