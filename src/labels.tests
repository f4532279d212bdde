const frame = Rect.sized(vec2(0.0, 0.0), vec2(600.0, 600.0))

fn request_at(x: F64, y: F64) -> Request {
  Request { subject: :date(0), anchor: vec2(x, y), heading: "Mar 2020" }
}

test "a label goes right beside its month, on the side away from the line" {
  corner = vec2(300.0, 300.0)
  lines = [vec2(500.0, 280.0), vec2(500.0, 320.0)].map(to => Line { from: corner, to })
  var board = Board.new(frame, of_lines(lines))
  expect board.offer(request_at(300.0, 300.0))
  expect board.labels[0].leader() is none
  expect not lines.any(line => board.labels[0].box.touches(line))
}

test "labels for one spot spread out on leaders, even in a corner" {
  var board = Board.new(frame, [])
  for _ in 0..6 { board.insist(request_at(5.0, 5.0)) }
  expect board.labels.count(label => label.leader() is not none) >= 4
  for position, label in board.labels {
    expect frame.has(label.box.low) and frame.has(label.box.high)
    expect not board.labels[..position].any(other => other.box.overlaps(label.box))
  }
}

test "where the line is everywhere, only an essential label is added" {
  hatching =
    List.filled_by(60, i => Line { from: vec2(0.0, F64(10 * i)), to: vec2(600.0, F64(10 * i)) })
  var board = Board.new(frame, of_lines(hatching))
  expect not board.offer(request_at(300.0, 300.0))
  board.insist(request_at(300.0, 300.0))
  expect board.labels.size == 1
}

test "a leader slants away from a line that runs along the plot's edge" {
  // The words are too wide for the margin, and the line is everywhere else but above.
  edge = Line { from: vec2(540.0, 200.0), to: vec2(540.0, 600.0) }
  hatching = List.filled_by(41, i => {
    Line { from: vec2(0.0, F64(200 + 10 * i)), to: vec2(530.0, F64(200 + 10 * i)) }
  })

  var board = Board.new(frame, of_lines(hatching + [edge]))
  board.insist_plainly(Request { ..request_at(540.0, 300.0), details: ["most applicants (tied)"] })
  leader = board.labels[0].leader() else panic("it's far from its month")
  expect leader.to.y < 200.0 and (leader.to.x - 540.0).abs() > 30.0
}

test "where no leader would be plain, the words still go where they can be read" {
  dots = List.filled_by(41 * 41, i => vec2(F64(200 + i % 41 * 5), F64(200 + i / 41 * 5)))
  var board = Board.new(frame, dots.map(dot => Obstacle.dot(dot)))
  board.insist_plainly(request_at(300.0, 300.0))
  expect not dots.any(dot => board.labels[0].box.has(dot))
}
