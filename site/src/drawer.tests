import test_tabs { BrowserTab, css, open_tab, wait }
import ./knitter { played }
import ./pixels { in_drawer }
import ./points { point }
import ./saves { drawer_key, store_drawer }
import ./scripts { model_of }
import ./steps { make, open_bag, open_played }
import ./viewing { expect_finished_on }

test "a full drawer gives up its worst sweater" {
  // These score 97, 125, 103 and 109.
  var records = List<Record>()
  for seed in [u32(15), 8, 28, 20] { keep_best(edit records, played(seed), 3) }

  expect records.map(record => record.seed) == [8, 20, 28]
}

test "a sweater goes in the drawer when it's finished, and only once" with test_tabs {
  set_time_limit(120s)
  tab = open_played(8, moves_left: 1)
  tab.click("Your best sweaters")
  expect tab.is_visible("It's empty, until you finish a sweater.")
  tab.click("Close")
  tab.click("Knit in column 9")
  tab.reload()
  wait(3s)
  tab.click("Knit another")
  tab.click("Your best sweaters")
  expect tab.texts(css(".drawer li")) == ["Sunday best: 125 points Bag 8"]
  heart = in_drawer(tab).color_at(point(:wool, 8, 5))
  expect heart.r > heart.g + 90
  var model = model_of(played(8, moves_left: 1))
  model.play(:knit(:star, 8))
  expect_finished_on(in_drawer(tab), model)
}

test "the drawer shows the six best sweaters, best first" with test_tabs {
  set_time_limit(120s)
  tab = open_played(8, moves_left: 1)
  seeds: List<u32> = [1, 3, 6, 15, 20, 28]
  records = finished(seeds)
  store_drawer(tab, records)
  tab.click("Knit in column 9")
  tab.click("Your best sweaters")
  best = (seeds + [8]).sorted_by(seed => -model_of(played(seed)).score())
  expect tab.texts(css(".drawer small")) == best[..6].map(seed => "Bag {seed}")
}

test "a sweater that the drawer couldn't save is saved when the next is cast on" with test_tabs {
  set_time_limit(120s)
  tab = open_played(8, moves_left: 1)
  tab.set_storage_full(true)
  tab.click("Knit in column 9")
  tab.set_storage_full(false)
  wait(3s)
  tab.click("Knit another")
  tab.reload()
  tab.click("Your best sweaters")
  expect tab.texts(css(".drawer small")) == ["Bag 8"]
}

// Storage has room again after the sweater is finished, after casting on, or after the next draw.
test "once a save works, a reload finds all that the drawer showed" with test_tabs {
  set_time_limit(240s)
  (failures, earlier) = (each(1..=3), each(0..=1))
  tab = open_played(8, moves_left: 1)
  records = List.filled(earlier, played(20))
  store_drawer(tab, records)
  tab.set_reduced_motion(true)
  for step in 0..=failures {
    tab.set_storage_full(step < failures)
    match step {
      0 => tab.press("9")
      1 => for target in ["New sweater", "This bag again"] { tab.click(target) }
      2 => tab.press("d")
      else => wait(2s)  // This bag's first draw has a snag, which lands.
    }
  }

  tab.reload()
  tab.click("Your best sweaters")
  expect tab.texts(css(".drawer small")) == [Text("Bag 8")] + records.map(it => "Bag {it.seed}")
}

test "a tab that was frozen shows the sweaters that were finished meanwhile" with test_tabs {
  tab = open_bag()
  tab.hide()
  records = [played(8)]
  store_drawer(tab, records, is_heard: false)
  tab.show()
  tab.click("Your best sweaters")
  expect tab.texts(css(".drawer small")) == ["Bag 8"]
}

const is_kept = "Kept in your drawer."
const is_outdone = "Not among your best six. Save its picture to keep it."
const is_unsaved = "This browser couldn't keep it. Save its picture."

fn finished(seeds: [u32]) -> List<Record> { seeds.map(seed => played(seed)) }

fn make_last_move(tab: BrowserTab, seed: u32) {
  make(tab, played(seed).moves.last() else panic("a game has moves"))
}

fn fate_on_label(tab: BrowserTab) -> Text { tab.texts(css(".care-label .fate")).join("") }

test "the label says whether the sweater was kept" with test_tabs {
  set_time_limit(120s)
  (better, is_full, line) =
    each<(Int, Bool, Str)>((0, false, is_kept), (6, false, is_outdone), (0, true, is_unsaved))
  tab = open_played(7, moves_left: 1)
  store_drawer(tab, finished([0, 1, 2, 3, 4, 5])[..better])
  tab.set_storage_full(is_full)
  make_last_move(tab, 7)
  wait(3s)
  expect tab.is_visible("The dog's blanket: 28 points") and fate_on_label(tab) == line
}

// What's in storage is what a reload would find.
fn expect_honest_label(tab: BrowserTab, record: Record, line: Str) {
  expect fate_on_label(tab) == line
  saved = tab.stored(:local, drawer_key) else ""
  expect saved.contains(json.encode(record)) == (line == is_kept)
}

// Bag 4 scores 65.
const better_bags: List<u32> = [0, 1, 2, 3, 5, 8]
const worse_bags: List<u32> = [6, 7, 12, 22, 26, 27]

type Contents = five_better | six_better | six_worse | a_tie_for_sixth | damaged

fn drawer_of(contents: Contents, record: Record) -> Text {
  // A move after the end is refused, so this is another record with the same score.
  twin = Record { ..record, moves: record.moves + [:draw] }
  match contents {
    :five_better => json.encode(finished(better_bags[..5]))
    :six_better => json.encode(finished(better_bags))
    :six_worse => json.encode(finished(worse_bags))
    :a_tie_for_sixth => json.encode(finished(better_bags[..5]) + [twin])
    :damaged => "wool"
  }
}

test "whatever the drawer holds, the label says kept just if it's saved there" with test_tabs {
  set_time_limit(240s)
  (contents, is_full) = (Contents.all[each(0..Contents.all.size)], each(false, true))
  (tab, record) = (open_played(4, moves_left: 1), played(4))
  tab.store(:local, drawer_key, drawer_of(contents, record))
  tab.set_storage_full(is_full)
  line = match contents {
    :six_better | :a_tie_for_sixth => is_outdone
    else => if is_full { is_unsaved } else { is_kept }
  }

  // With reduced motion the label shows at once, and mustn't have a wrong line even briefly.
  tab.set_reduced_motion(true)
  always(() => fate_on_label(tab) == "" or fate_on_label(tab) == line, () => make_last_move(tab, 4))
  wait(3s)
  expect_honest_label(tab, record, line)
}

type Later = pushed_out | pushed_out_while_frozen | erased | reloaded_with_full_storage

test "the label stays true when the drawer changes afterward" with test_tabs {
  set_time_limit(240s)
  (tab, record) = (open_played(4), played(4))
  wait(3s)
  expect_honest_label(tab, record, is_kept)
  line = match Later.all[each(0..Later.all.size)] {
    :pushed_out => {
      tab.store(:local, drawer_key, drawer_of(:six_better, record))
      is_outdone
    }
    :pushed_out_while_frozen => {
      tab.hide()
      tab.store(:local, drawer_key, drawer_of(:six_better, record), is_heard: false)
      tab.show()
      is_outdone
    }
    :erased => {
      tab.store(:local, drawer_key, none)
      is_unsaved
    }
    :reloaded_with_full_storage => {
      tab.set_storage_full(true)
      tab.reload()
      is_kept
    }
  }

  wait(3s)
  expect_honest_label(tab, record, line)
}

test "a sweater that couldn't be saved isn't called kept until it is" with test_tabs {
  set_time_limit(120s)
  (tab, record) = (open_played(4, moves_left: 1), played(4))
  tab.set_storage_full(true)
  make_last_move(tab, 4)
  tab.set_storage_full(false)
  tab.hide()
  tab.show()
  wait(3s)
  expect_honest_label(tab, record, is_unsaved)
  tab.reload()
  make_last_move(tab, 4)
  wait(3s)
  expect_honest_label(tab, record, is_kept)
}

test "two tabs that put away one sweater both say that it's kept" with test_tabs {
  set_time_limit(120s)
  (first, record) = (open_played(4, moves_left: 1), played(4))
  second = open_tab("/")
  second.set_frame_rate(4)
  make_last_move(first, 4)
  wait(3s)
  for tab in [first, second] { expect_honest_label(tab, record, is_kept) }
  expect first.stored(:local, drawer_key) == json.encode([record])
}

// These were saved in the order of their scores then: 123, 105, 95, 87, 85 and 77. Bags 8 and 15
// are samplers, and bag 17 scores 87.
test "an old drawer is ranked with the bonus, and gives up the sweater that's now its worst"
    with test_tabs {
  set_time_limit(120s)
  tab = open_played(17, moves_left: 1)
  store_drawer(tab, finished([25, 8, 3, 10, 9, 15]))
  tab.click("Your best sweaters")
  expect tab.texts(css(".drawer li")) == [
    "Sunday best: 125 points Bag 8",
    "Sunday best: 123 points Bag 25",
    "A weekend favorite: 97 points Bag 15",
    "A weekend favorite: 95 points Bag 3",
    "A weekend favorite: 87 points Bag 10",
    "A weekend favorite: 85 points Bag 9",
  ]
  tab.click("Close")
  make_last_move(tab, 17)
  tab.click("Your best sweaters")
  expect tab.texts(css(".drawer small")) == [8, 25, 15, 3, 10, 17].map(seed => "Bag {seed}")
}
