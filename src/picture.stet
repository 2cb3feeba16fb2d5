// Draws the loop from above, the same way up for everyone.
import ./clothesline { Line, Spot, window }
import ./neighbors { Neighbor }

const top_spots: List<Spot> = [0, 1, 2, 3, 4, 5]
const bottom_spots: List<Spot> = [11, 10, 9, 8, 7, 6]
const cell_width = 10

pub fn draw(you: Neighbor, line: Line) -> Text {
  rows: List<Text> = [
    row(top_spots, spot => window_label(spot, you)),
    "   .----+---->----+---->----+---->----+---->----+---->----+----.",
    row(top_spots, spot => garment_label(line, spot, you)),
    "  (O)                                                         (O)",
    row(bottom_spots, spot => garment_label(line, spot, you)),
    "   '----+----<----+----<----+----<----+----<----+----<----+----'",
    row(bottom_spots, spot => window_label(spot, you)),
  ]
  rows.join("\n")
}

fn row(spots: [Spot], label: fn(Spot) -> Text) -> Text {
  cells = spots.map(spot => centered(label(spot))).join("")
  "    {cells}".trim_end()
}

fn centered(label: Str) -> Text {
  label.pad_start((cell_width + label.size) / 2).pad_end(cell_width)
}

fn window_label(spot: Spot, you: Neighbor) -> Text {
  neighbor = Neighbor.all.first_where(each => window(each) == spot) else return ""
  if neighbor == you { "[ YOU ]" } else { "[ {neighbor.title} ]" }
}

fn garment_label(line: Line, spot: Spot, you: Neighbor) -> Text {
  garment = line.at(spot) else return ""
  owner = if garment.owner == you { "my" } else { garment.owner.title.first_bytes(1) }
  "{owner}:{garment.kind.name}"
}
