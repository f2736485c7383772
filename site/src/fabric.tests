import ./sketches { fabric_of, sketch }

fn snagged(column: Column, lines: [Str]) -> List<Text> {
  var fabric = fabric_of(lines)
  fabric.snag(fabric.top_of(column) else panic("the column is full"))
  sketch(fabric)
}

test "a snag runs down its own column to the hem" {
  expect snagged(2, ["rr.......", "bbbbbbbbb", "ggggggggg"])
    == ["rr*......", "bb=bbbbbb", "gg=gggggg"]
}

test "a snag in the first row has nothing to drop" { expect snagged(8, []) == ["........*"] }

test "a lifeline holds its own row and those below it" {
  expect snagged(0, ["rrrrrrrrr", "bbbbbbbbb-", "ggggggggg"])
    == ["*........", "=rrrrrrrr", "bbbbbbbbb-", "ggggggggg"]
}

test "a cable comes undone from either side, and the ladder goes on under both halves" {
  before = ["ooooooooo", "ooo<><>oo", "ooooooooo"]
  expect snagged(3, before) == ["...*.....", "ooo=ooooo", "ooo==<>oo", "ooo==oooo"]
  expect snagged(4, before) == ["....*....", "oooo=oooo", "ooo==<>oo", "ooo==oooo"]
}

test "staggered cables widen a ladder at each row" {
  expect snagged(0, ["<>ooooooo", "o<>oooooo", "oo<>ooo<>"])
    == ["*........", "==ooooooo", "===oooooo", "====ooo<>"]
}

test "a cable on a lifeline holds" {
  expect snagged(0, ["ooooooooo", "<>ooooooo-"]) == ["*........", "=oooooooo", "<>ooooooo-"]
}

test "a ladder ends at an older scar" {
  expect snagged(1, ["ooooooooo", "o*ooooooo", "o=ooooooo"])
    == [".*.......", "o=ooooooo", "o*ooooooo", "o=ooooooo"]
}

test "a dropped stitch remembers what it was" {
  var fabric = fabric_of(["o<>oooooo", "ogroooooo"])
  fabric.snag(Spot { row: 2, column: 1 })
  expect fabric.cells[1][1..3] == [Cell.dropped(:cable_left), :dropped(:cable_right)]
  expect fabric.cells[0][1..3] == [Cell.dropped(:green), :dropped(:red)]
}

test "only the gaps in the lowest unfinished row are open loops" {
  fabric = fabric_of(["r.rrrr*r.", "ooooooooo"])
  expect fabric.open_loops() == [Spot { row: 1, column: 1 }, Spot { row: 1, column: 8 }]
  expect fabric.top_of(0) == Spot { row: 2, column: 0 }
  expect fabric.finished_rows() == 1
}

test "a full fabric has no loops left" {
  fabric = fabric_of(["ooooooooo"; 10])
  expect fabric.open_loops().is_empty() and fabric.top_of(4) is none
  expect fabric.finished_rows() == 10
}
