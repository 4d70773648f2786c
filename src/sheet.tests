import ./building { outside, room_span }

fn shown(name: Str, west: Mark, east: Mark, length: Length) -> Dimension {
  Dimension { part: :run, name, span: Span { west, east }, length }
}

fn shed(asked: Span, middles: List<Middle> = []) -> Sheet {
  dimensions: List<Dimension> = [
    shown("overall", :corner(:west), :corner(:east), 2000),
    shown("west wall", :corner(:west), :face(0, :west), 100),
    shown("east wall", :face(0, :east), :corner(:east), 90),
  ]
  Sheet { dimensions, middles, asked }
}

fn totals(sheet: Sheet) -> List<(Operation, Length)>? {
  (try sheet.work_out()).map(step => (step.operation, step.total))
}

test "an inside length is the outside one less both walls" {
  expect totals(shed(room_span(0))) == [(:start, 2000), (:subtract, 1900), (:subtract, 1810)]
}

test "there's no working if a dimension is missing" {
  var sheet = shed(room_span(0))
  _ = sheet.dimensions.remove(each(0..3))
  expect sheet.work_out() is none
}

test "a stretch is halved only if its middle is marked" {
  to_center = Span { west: :corner(:west), east: :window_center }
  expect totals(shed(to_center)) is none
  expect totals(shed(to_center, [Middle { span: room_span(0), mark: :window_center }]))
    == [(:start, 2000), (:subtract, 1900), (:subtract, 1810), (:halve, 905), (:add, 1005)]
}

test "half of an odd sixteenth isn't rounded" {
  var sheet =
    shed(Span { ..outside, east: :window_center }, [Middle { span: outside, mark: :window_center }])
  expect totals(sheet) == [(:start, 2000), (:halve, 1000)]
  sheet.dimensions[0].length = 2001
  expect totals(sheet) is none
}
