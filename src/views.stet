// How a reply shows a layout, and the items that defeated a unit. Searches and holds share these.
import json { Json }
import ./items { Dimensions, Item }
import ./layouts { Block, Placement }
import ./named_openings { NamedOpening }
import ./trials { Defeat, Obstacle }
import ./vacancies { Vacancy }

pub data PlacementView is Json { item: Int, name: Text, x: Int, y: Int, z: Int, size: Dimensions }

pub fn show_layout(layout: [Placement], belongings: [Item]) -> List<PlacementView> {
  layout.map(piece => {
    Block { x, y, z, size } = piece.block
    PlacementView { item: piece.item, name: belongings[piece.item].name, x, y, z, size }
  })
}

pub data DefeatView is Json {
  item: Int,
  name: Text,
  pieces: Int,
  reason: Reason,
  opening: NamedOpening?,
}

pub type Reason = opening | unit_door | unit_size | no_turn | no_room

pub spec fn DefeatView.blames(self, obstacle: Obstacle, way: [NamedOpening]) -> Bool {
  match (@reason, @opening) {
    (:opening, some(named)) =>
      obstacle is :opening(at) and at < way.size and identical(way[at], named)
    (:unit_door, none) => obstacle is :unit_door
    (:unit_size, none) => obstacle is :unit_size
    (:no_turn, none) => obstacle is :no_turn
    (:no_room, none) => obstacle is :no_room
    else => false
  }
}

table reason_for(obstacle: Obstacle) -> Reason {
  :opening(_) => :opening
  :unit_door  => :unit_door
  :unit_size  => :unit_size
  :no_turn    => :no_turn
  :no_room    => :no_room
}

pub fn show_defeats(defeats: [Defeat], unit: Vacancy, belongings: [Item]) -> List<DefeatView> {
  defeats.map(defeat => DefeatView {
    item: defeat.item,
    name: belongings[defeat.item].name,
    pieces: defeat.pieces,
    reason: reason_for(defeat.obstacle),
    opening: if defeat.obstacle is :opening(at) { unit.way[at] } else { none },
  })
}
