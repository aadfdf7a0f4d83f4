// A facility's door or elevator, as replies show it.
import format { Flat }
import json { Json }
import server/row_ids { Id }
import ./access { OpeningRow, Openings }
import ./items { Dimensions }
import ./openings { Elevator, Opening }

pub data NamedOpening is Json { id: Id<Openings>, name: Text, opening: Flat<Opening> }

pub fn NamedOpening.new(row: OpeningRow) -> NamedOpening {
  opening: Opening = match (row.cab_width, row.cab_depth, row.cab_height) {
    (none, none, none) => :door(row.door)
    (some(width), some(depth), some(height)) =>
      :elevator(Elevator { door: row.door, cab: Dimensions { width, depth, height } })
    else => panic("the constraint whole_cab rules out part of a cab")
  }

  NamedOpening { id: row.id, name: row.name, opening: Flat(opening) }
}
