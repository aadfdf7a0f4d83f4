// Helpers for the tests that send a list, and read the layout that it gets.
import json { Json }
import server/scenarios { Reply, TestClient }
import ./items { Dimensions, Item }
import ./scenes { visitor }

pub fn list_of(belongings: [Item]) -> Text { json.object().put("items", belongings).finish() }

pub fn search_for(belongings: [Item], client: TestClient = visitor()) -> Reply {
  client.post("/search", list_of(belongings))
}

pub data Piece is Json { item: Size, name: Text, x: Size, y: Size, z: Size, size: Dimensions }

// A hold has its layout at the top of the reply, and a search has one in each of its fits.
pub fn layout(shown: Reply, path: Str = "layout") -> List<Piece> {
  json.decode<List<Piece>>(shown.json_at(path))
}
