// Steps that the page tests share. Most knit from one bag, whose first handfuls are
//
//     green green green cable blue | cable red red red green | gold red red blue blue |
//     red red blue blue gold | gold green cable red SNAG
import test_tabs { BrowserTab, css, open_blank_tab, open_tab, wait }
import ./game { Move }
import ./knitter { played }
import ./record { Record }
import ./saves { store_game }
import ./scripts { color_of }

pub fn open_bag(seed: u32 = 573337) -> BrowserTab {
  tab = open_tab("/?bag={seed}")
  tab.set_frame_rate(4)
  tab
}

// Opens a game that the test knitter has played, all but its last few moves.
pub fn open_played(seed: u32, moves_left: Int = 0) -> BrowserTab {
  open_saved(played(seed, moves_left: moves_left))
}

pub fn open_saved(record: Record) -> BrowserTab {
  tab = open_blank_tab()
  store_game(tab, record)
  tab.visit("/")
  tab.set_frame_rate(4)
  tab
}

pub type Press = click | double_click | tap

fn press_on(tab: BrowserTab, target: Str, press: Press) {
  match press {
    :click => tab.click(target)
    :double_click => tab.double_click(target)
    :tap => tab.tap(target)
  }
}

// Picks the hand's first token of this color.
pub fn pick(tab: BrowserTab, color: Str, press: Press = :click) {
  press_on(tab, css(".hand :nth-child(1 of [aria-label^={color}])"), press)
}

// Rows and columns count from 1 here, as they do on the page.
pub fn knit(tab: BrowserTab, color: Str, columns: [Int], press: Press = :click) {
  pick(tab, color, press: press)
  for column in columns { press_on(tab, "Knit in column {column}", press) }
}

pub fn darn(tab: BrowserTab, color: Str, row: Int, column: Int, press: Press = :click) {
  pick(tab, color, press: press)
  press_on(tab, "Darn row {row}, column {column}", press)
}

// The names of the stitches that the chosen token can darn.
pub fn darns(tab: BrowserTab) -> List<Text> {
  List.filled_by(tab.count(css(".darn")), i => tab.name_of(css(".darn:nth-child({i + 1})")))
}

// Makes a move as a player would. A snag lands by itself, a little over a second later if the tab
// has reduced motion.
pub fn make(tab: BrowserTab, move: Move, press: Press = :click) {
  match move {
    :draw => press_on(tab, css("#draw"), press)
    :land_snag => wait(1100ms)
    :knit(yarn, column) => knit(tab, color_of(yarn), [column + 1], press: press)
    :lifeline => press_on(tab, css("#lifeline"), press)
    :darn(yarn, spot) => darn(tab, color_of(yarn), spot.row + 1, spot.column + 1, press: press)
  }
}

// Makes a record's moves, in a tab that has just opened its bag.
pub fn make_all(tab: BrowserTab, record: Record) {
  for move in record.moves { make(tab, move) }
}

pub fn play_on_page(record: Record) -> BrowserTab {
  tab = open_bag(seed: record.seed)
  make_all(tab, record)
  tab
}

pub fn draw_the_snag(tab: BrowserTab) {
  tab.click(css("#draw"))
  wait(6s)
}

pub fn hand(tab: BrowserTab) -> Text {
  names = List.filled_by(
    tab.count(css(".hand .token")),
    i => tab.name_of(css(".hand > :nth-child({i + 1})")),
  )
  names.map(name => Text(name.cut(' ').0)).join(" ")
}

pub fn advice(tab: BrowserTab) -> Text { tab.texts(css(".advice")).join("") }

pub fn risks(tab: BrowserTab) -> Text { tab.texts(css(".risks button")).join(" ") }
