// Helpers for the tests that send a list, and read the layout that it gets.
import json { Json }
import server/scenarios { Reply, TestClient, anonymous }
import ./items { Dimensions, Inches, Item }
import ./openings { Door }
import ./scenes { NewUnit, visitor }

pub fn list_of(belongings: [Item]) -> Text { json.object().put("items", belongings).finish() }

pub fn search_for(belongings: [Item], client: TestClient = visitor()) -> Reply {
  client.post("/search", list_of(belongings))
}

pub data Piece is Json { item: Size, name: Text, x: Size, y: Size, z: Size, size: Dimensions }

// A hold has its layout at the top of the reply, and a search has one in each of its fits.
pub fn layout(shown: Reply, path: Str = "layout") -> List<Piece> {
  json.decode<List<Piece>>(shown.json_at(path))
}

// Searches a new unit that's alone in its city.
pub fn search_one_unit(
  belongings: [Item],
  room: Dimensions,
  door_width: Inches,
  door_height: Inches = 84,
) -> Reply {
  door = Door { width: door_width, height: door_height }
  city = "City {scenes.admin().get("/facilities").int_at("items.size")}"
  facility = scenes.add_facility(scenes.admin(), city: city)
  _ = scenes.add_unit(scenes.admin(), facility, NewUnit { label: "A1", size: room, door })
  anonymous().post("/search", json.object().put("items", belongings).put("city", city).finish())
}
