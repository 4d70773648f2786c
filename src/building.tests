test "marks are placed by adding up the walls and rooms" {
  cabin = Building {
    name: "cabin",
    outside_wall: 100,
    partition: 70,
    rooms: [Room { name: "Bath", width: 1000 }, Room { name: "Kitchen", width: 2000 }],
    window: Window { room: 1, center: 500, half_width: 200 },
    front_room: "Living room",
    door_side: :west,
  }

  expect cabin.positions().values() == [0, 100, 1100, 1170, 1470, 1670, 1870, 3170, 3270]
}

test "a generated building could be built" (seed: u32, brief: Brief) {
  var rng = random.new(seed)
  building = generate(edit rng, brief)
  positions = building.positions().values()
  expect every at in 1..positions.size { positions[at - 1] < positions[at] }
  expect building.rooms.size == brief.rooms
  expect Set.of(building.rooms.map(room => room.name)).size == brief.rooms
  expect building.rooms.all(room => room.width % brief.grain == 0)
  expect building.window.room == building.end_room(brief.window_end)
  if brief.is_window_centered {
    expect 2 * building.window.center == building.rooms[building.window.room].width
  }
}
