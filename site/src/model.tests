// A slow, plain game, written from the README. It borrows the real game's types, and none of its
// code. It's only given moves that are allowed.
import ./bag { Token }
import ./fabric { Fabric, Spot, Stitch, all_spots }
import ./game { Move }
import ./motifs { Pattern }

pub data Place { row: Int, column: Int, stitch: Stitch }
pub data Figure { pattern: Pattern, points: Int, places: List<Place> }

pub data Model {
  bag: List<Token>,
  rolls: List<Int> = [],
  fabric: Fabric = Fabric {},
  figures: List<Figure> = [],
  lost: Int = 0,
  darned_back: Int = 0,
  samplers_made: Int = 0,
}

const book: List<Figure> = [
  solid(:heart, 25, :red, [(0, 1), (1, 0), (1, 1), (1, 2), (2, 0), (2, 2)]),
  solid(:star, 18, :gold, [(0, 1), (1, 0), (1, 1), (1, 2), (2, 1)]),
  Figure { pattern: :rope, points: 12, places: cable(0, 0) + cable(1, 0) },
  solid(:fir, 10, :green, [(0, 0), (0, 1), (0, 2), (1, 1)]),
  solid(:gull, 6, :blue, [(0, 1), (1, 0), (1, 2)]),
]

fn solid(pattern: Pattern, points: Int, stitch: Stitch, spots: [(Int, Int)]) -> Figure {
  Figure { pattern, points, places: spots.map(((row, column)) => Place { row, column, stitch }) }
}

fn cable(row: Int, column: Int) -> List<Place> {
  [
    Place { row, column, stitch: :cable_left },
    Place { row, column: column + 1, stitch: :cable_right },
  ]
}

table single_stitch(yarn: Pattern) -> Stitch {
  :heart => :red
  :star  => :gold
  :rope  => :plain
  :fir   => :green
  :gull  => :blue
}

pub fn Model.play(edit self, move: Move) {
  was_sampler = @is_sampler()
  match move {
    :draw => for _ in 0..5 {
      if @bag.pop() is some(:snag(roll)) { @rolls.push(roll) }
    }
    :land_snag => {
      loops = @loops()
      roll = @rolls.remove(0)
      next = @snagged(loops[roll % loops.size])
      @lost += @score() - next.score()
      @fabric = next.fabric
    }
    :knit(yarn, column) => @knit(yarn, column)
    :lifeline => @fabric.lifelines[@needle() - 1] = true
    :darn(_, spot) => @darn(spot.row, spot.column)
  }

  if @is_sampler() and not was_sampler { @samplers_made += 1 }
}

fn Model.height(self, column: Int) -> Int { @fabric.cells.count(row => row[column] != :open) }

pub fn Model.needle(self) -> Int { @fabric.cells.count(row => not row.has(:open)) }

// The columns that have an open loop.
pub fn Model.loops(self) -> List<Int> {
  List
    .filled_by(9, column => Int(column))
    .filter(column => @height(column) == @needle() and @needle() < 10)
}

fn Model.knit(edit self, yarn: Pattern, column: Int) {
  row = @needle()
  places: List<Place> = if yarn == :rope and @loops().has(column + 1) {
    cable(row, column)
  } else if yarn == :rope and @loops().has(column - 1) {
    cable(row, column - 1)
  } else {
    [Place { row, column, stitch: single_stitch(yarn) }]
  }

  for place in places { @fabric.cells[place.row][place.column] = :knit(place.stitch) }
  @count_figures()
}

// The dropped stitches that are above every lifeline.
pub fn Model.unsealed(self) -> List<Spot> {
  line = @fabric.lifelines.find_last_where(is_threaded => is_threaded) else -1
  all_spots.filter(spot => spot.row > line and @fabric.cells[spot.row][spot.column] is :dropped(_))
}

pub fn Model.darnable(self, yarn: Pattern) -> List<Spot> {
  @unsealed().filter(spot => match @fabric.cells[spot.row][spot.column] {
    :dropped(:cable_left | :cable_right) => yarn == :rope
    cell => cell == :dropped(single_stitch(yarn))
  })
}

fn Model.darn(edit self, row: Int, column: Int) {
  ruined = @figures.filter(figure => not @is_whole(figure))
  pick_up(edit @fabric, row, column)
  @darned_back += ruined.filter(figure => @is_whole(figure)).sum(figure => figure.points)
  @count_figures()
}

fn pick_up(edit fabric: Fabric, row: Int, column: Int) {
  :dropped(stitch) = copy fabric.cells[row][column] else return
  fabric.cells[row][column] = :knit(stitch)
  fabric.darns[row][column] = true
  if stitch == :cable_left { pick_up(edit fabric, row, column + 1) }
  if stitch == :cable_right { pick_up(edit fabric, row, column - 1) }
}

fn Model.count_figures(edit self) {
  for corner in 0..90 {
    for chart in book {
      figure = chart.moved(corner / 9, corner % 9)
      if @is_whole(figure) and not figure.places.any(place => @is_counted(place)) {
        @figures.push(figure)
      }
    }
  }
}

fn Figure.moved(self, up: Int, across: Int) -> Figure {
  places =
    @places.map(place => Place { ..place, row: place.row + up, column: place.column + across })
  Figure { pattern: @pattern, points: @points, places }
}

fn Model.is_counted(self, place: Place) -> Bool { @figures.any(figure => figure.places.has(place)) }

pub fn Model.is_whole(self, figure: Figure) -> Bool {
  figure.places.all(place => {
    place.row < 10
      and place.column < 9
      and @fabric.cells[place.row][place.column] == :knit(place.stitch)
  })
}

// The game as it would be after a snag on top of this column.
pub fn Model.snagged(self, column: Int) -> Model {
  var next = copy self
  row = @height(column)
  if row < 10 {
    next.fabric.cells[row][column] = :knot
    pull(edit next.fabric, row - 1, column)
  }

  next
}

// Pulls on one stitch and follows the yarn.
fn pull(edit fabric: Fabric, row: Int, column: Int) {
  if row < 0 or fabric.lifelines[row] { return }
  :knit(stitch) = copy fabric.cells[row][column] else return
  fabric.cells[row][column] = :dropped(stitch)
  pull(edit fabric, row - 1, column)
  if stitch == :cable_left { pull(edit fabric, row, column + 1) }
  if stitch == :cable_right { pull(edit fabric, row, column - 1) }
}

pub fn Model.kinds(self) -> Int {
  Set.of(@figures.filter(figure => @is_whole(figure)).map(figure => figure.pattern)).size
}

pub fn Model.is_sampler(self) -> Bool { @kinds() == 5 }

pub fn Model.score(self) -> Int {
  points = @figures.sum(figure => if @is_whole(figure) { figure.points } else { 0 })
  if @is_sampler() { points + 20 } else { points }
}

pub fn Model.knitted(self) -> Int { @figures.sum(figure => figure.points) + 20 * @samplers_made }

pub fn Model.risks(self) -> List<Int> {
  List.filled_by(9, column => @score() - @snagged(column).score())
}

pub fn Model.has_snags_to_come(self) -> Bool { @bag.any(token => token is :snag(_)) }

// The points that some snag could take now, and none could once a lifeline is in.
pub fn Model.secured(self) -> Int {
  var threaded = copy self
  threaded.play(:lifeline)
  points = @figures
    .filter(figure => @can_lose(figure) and not threaded.can_lose(figure))
    .sum(figure => figure.points)
  if @can_lose_bonus() and not threaded.can_lose_bonus() { points + 20 } else { points }
}

// How many stitches could be darned now, and couldn't once a lifeline is in.
pub fn Model.sealed(self) -> Int {
  var threaded = copy self
  threaded.play(:lifeline)
  @unsealed().size - threaded.unsealed().size
}

fn Model.can_lose_bonus(self) -> Bool { List.filled_by(9, column => @bonus_risk(column)).has(20) }

pub fn Model.bonus_risk(self, column: Int) -> Int {
  if @is_sampler() and not @snagged(column).is_sampler() { 20 } else { 0 }
}

fn Model.can_lose(self, figure: Figure) -> Bool {
  @is_whole(figure) and List.filled_by(9, column => @snagged(column).is_whole(figure)).has(false)
}

pub fn count_dropped(fabric: Fabric) -> Int {
  fabric.cells.sum(row => row.count(cell => cell is :dropped(_)))
}
