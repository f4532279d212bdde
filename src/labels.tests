const frame = Rect.sized(vec2(0.0, 0.0), vec2(600.0, 600.0))

fn request_at(x: F64, y: F64) -> Request {
  Request { subject: :date(0), anchor: vec2(x, y), heading: "Mar 2020" }
}

test "a label goes right beside its month, on the side away from the line" {
  corner = vec2(300.0, 300.0)
  lines = [vec2(500.0, 280.0), vec2(500.0, 320.0)].map(to => Line { from: corner, to })
  var board = Board.new(frame, lines)
  expect board.offer(request_at(300.0, 300.0))
  expect board.labels[0].leader() is none
  expect not lines.any(line => board.labels[0].box.touches(line))
}

test "labels for one spot spread out on leaders, even in a corner" {
  var board = Board.new(frame, [])
  for _ in 0..6 { board.insist(request_at(5.0, 5.0)) }
  expect board.labels.count(label => label.leader() is not none) >= 4
  for position, label in board.labels {
    expect frame.has(label.box.low) and frame.has(label.box.high)
    expect not board.labels[..position].any(other => other.box.overlaps(label.box))
  }
}

test "where the line is everywhere, only an essential label is added" {
  hatching =
    List.filled_by(60, i => Line { from: vec2(0.0, F64(10 * i)), to: vec2(600.0, F64(10 * i)) })
  var board = Board.new(frame, hatching)
  expect not board.offer(request_at(300.0, 300.0))
  board.insist(request_at(300.0, 300.0))
  expect board.labels.size == 1
}
