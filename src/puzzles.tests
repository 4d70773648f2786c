import ./samples { questions }

test "every question can be answered, and has a wall to forget" {
  level = each(Level.all)
  for asked in questions(each(Kind.all), level) {
    expect asked.steps.any(step => step.term.part.is_wall)
    expect asked.sheet.dimensions.all(shown => shown.span != asked.sheet.asked)
    expect asked.sheet.dimensions.all(shown => shown.length % level.grain == 0)
  }
}

test "a room's width is the overall length less every wall and every other room" {
  for asked in questions(:inside_width, each(Level.all)) {
    plan = asked.building
    other_rooms = asked.sheet.dimensions.filter(shown => shown.part is :room)
    walls = 2 * plan.outside_wall + (plan.rooms.size - 1) * plan.partition
    expect asked.answer == asked.steps[0].total - walls - other_rooms.sum(room => room.length)
    expect asked.steps[1..].all(step => step.operation is :subtract)
  }
}

test "a centered window is half a room from the inside of the wall" {
  for asked in questions(:centered_window, each(Level.all)) {
    plan = asked.building
    expect 2 * asked.answer == plan.rooms[plan.window.room].width
  }
}
