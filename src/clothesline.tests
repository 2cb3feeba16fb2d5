const shirt = Garment { owner: :ada, kind: :shirt }
const sock = Garment { owner: :dov, kind: :sock }

fn line_with_laundry() -> Line {
  var line = Line.new()
  line.set(1, shirt)
  line.set(11, sock)
  line
}

test "garments go around both pulleys" {
  forward = line_with_laundry().hauled(3)
  expect forward.outside(:bruno) == shirt and forward.find(sock) == 2

  back = line_with_laundry().hauled(-3)
  expect back.outside(:dov) == shirt and back.find(sock) == 8
}

test "a whole lap changes nothing" {
  expect line_with_laundry().hauled(each(-24, -12, 0, 12)) == line_with_laundry()
}

test "the shirt stays two pegs ahead of the sock" (distances: List<Int>) {
  var line = line_with_laundry()
  for distance in distances + [Int.max_value(), Int.min_value()] {
    line = line.hauled(distance)
    sock_at = line.find(sock) else panic("the sock fell off")
    expect line.find(shirt) == (sock_at + 2) % 12
  }
}

expect shortest_way(11, 1) == 2
expect shortest_way(1, 10) == -3
expect shortest_way(7, 1) == 6
