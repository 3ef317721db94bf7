// The order in which a category's songs get their turns. It never gains or loses a song.

// The ids start with the one whose turn is next. They're frozen since the search copies its
// rotations.
pub type Rotation { pub readonly ids: List<Frozen<Text>> }
  claim every method {
    every id: Text { @has(id) == (old self).has(id) }
  }

pub fn Rotation.new(ids: [Text]) -> Rotation {
  claim every id: Text { result.has(id) == ids.has(id) }
  claim result.ids.map(id => id.value) == ids

  Rotation { ids: ids.map(id => Frozen.of(id)) }
}

pub spec fn Rotation.has(self, id: Str) -> Bool {
  any held in @ids { held.value == id }
}

pub fn Rotation.send_to_back(edit self, turn: Int) { @ids.push(@ids.remove(turn)) }

// Undoes `send_to_back(turn)`.
pub fn Rotation.bring_back(edit self, turn: Int) {
  id = @ids.pop() else panic("the latest song is at the back of its rotation")
  @ids.insert(turn, id)
}

test "bringing a song back undoes sending it to the back" {
  turn = each(0..3)
  start = Rotation(["a", "b", "c"])
  var rotation = copy start
  rotation.send_to_back(turn)
  expect rotation.ids.map(id => id.value).join("") == ["bca", "acb", "abc"][turn]
  rotation.bring_back(turn)
  expect rotation == start
}
