// The windows at which the layout changes, with a mouse and the usual font size.
import test_tabs { BoundingBox, css }
import ./steps { make, open_bag }

with test_tabs

type Side = left | right | above | below | over

fn side_of(front: BoundingBox, box: BoundingBox) -> Side {
  if box.x + box.width <= front.x { return :left }
  if box.x >= front.x + front.width { return :right }
  if box.y + box.height <= front.y { return :above }
  if box.y >= front.y + front.height { :below } else { :over }
}

// Each has a part of the page, a window, and which side of the sweater's front that part is on.
const edges: List<(Str, Int, Int, Side)> = [
  (".patterns", 1241, 800, :left),
  (".patterns", 1240, 800, :right),
  (".patterns", 1021, 800, :right),
  (".patterns", 1020, 800, :above),
  (".hand", 1020, 640, :below),
  (".hand", 1021, 600, :below),
  (".hand", 1020, 639, :right),
  (".hand", 1021, 599, :right),
  (".bag", 640, 360, :right),
  (".bag", 640, 359, :below),
]

test "the cards, the hand and the bag move at just the sizes where the layout changes" {
  set_time_limit(120s)
  tab = open_bag()
  make(tab, :draw)
  for (part, width, height, side) in edges {
    tab.resize(width, height)
    expect side_of(tab.bounding_box(css(".darns")), tab.bounding_box(css(part))) == side
  }
}
