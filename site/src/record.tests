import json
import test_tabs { css, open_blank_tab, wait }
import ./knitter { played }
import ./pixels { in_drawer, on_board }
import ./saves { drawer_key, game_key }
import ./scripts { model_of }
import ./viewing { expect_finished_on }

// Bag 8's finished game, as the page saved it before there was darning.
const old_save = [
  `{"seed":8,"moves":["draw","land_snag",{"knit":["rope",0]},{"knit":["gull",2]},`,
  `{"knit":["gull",3]},{"knit":["fir",4]},"draw","land_snag","land_snag",{"knit":["star",5]},`,
  `{"knit":["heart",7]},"draw","land_snag",{"knit":["rope",0]},{"knit":["star",4]},`,
  `{"knit":["heart",2]},"draw",{"knit":["rope",5]},{"knit":["heart",8]},{"knit":["rope",5]},`,
  `{"knit":["heart",1]},{"knit":["gull",4]},"draw","land_snag",{"knit":["rope",7]},`,
  `{"knit":["heart",2]},{"knit":["fir",0]},{"knit":["gull",5]},{"knit":["fir",4]},`,
  `{"knit":["fir",2]},"draw",{"knit":["rope",7]},{"knit":["fir",3]},{"knit":["star",6]},`,
  `{"knit":["rope",0]},{"knit":["heart",2]},"lifeline","draw",{"knit":["star",5]},`,
  `{"knit":["star",7]},{"knit":["star",6]},{"knit":["heart",4]},"draw",{"knit":["rope",0]},`,
  `{"knit":["fir",3]},{"knit":["fir",8]},"draw","land_snag",{"knit":["star",6]},`,
  `{"knit":["rope",7]},{"knit":["star",1]},{"knit":["gull",2]},"draw",{"knit":["heart",3]},`,
  `{"knit":["star",4]},{"knit":["gull",5]},{"knit":["gull",6]},{"knit":["gull",4]},"draw",`,
  `"land_snag",{"knit":["star",2]},{"knit":["heart",3]},{"knit":["heart",5]},{"knit":["fir",0]},`,
  `"draw",{"knit":["star",7]},{"knit":["heart",8]},{"knit":["heart",4]},{"knit":["fir",0]},`,
  `{"knit":["fir",1]},{"knit":["fir",2]},"draw",{"knit":["heart",5]},{"knit":["heart",6]},`,
  `{"knit":["fir",3]},{"knit":["heart",7]},"draw",{"knit":["heart",8]},{"knit":["heart",4]},`,
  `{"knit":["fir",1]},{"knit":["rope",7]},{"knit":["gull",2]},"draw",{"knit":["heart",6]},`,
  `{"knit":["gull",3]},{"knit":["gull",5]},{"knit":["heart",0]},{"knit":["star",0]},`,
  `{"knit":["star",5]},{"knit":["star",1]},{"knit":["star",3]}]}`,
].join("")

const old_description: List<Text> = [
  "The sweater",
  "Row 10: gold, gold, plain, gold, plain, gold, plain, plain, plain",
  "Row 9: red, green, blue, blue, red, blue, red, cable left, cable right",
  "Row 8: green, green, green, green, red, red, red, red, red",
  "Row 7: green, knot, gold, red, blue, red, blue, gold, red",
  "Row 6: knot, dropped, blue, red, gold, blue, gold, cable left, cable right",
  "Row 5: dropped, dropped, red, green, red, gold, gold, gold, green",
  "Row 4: cable left, cable right, green, green, green, blue, gold, cable left, cable right",
  "Row 3: green, red, red, knot, blue, cable left, cable right, cable left, cable right",
  "Row 2: cable left, cable right, red, knot, gold, cable left, cable right, red, red",
  "Row 1: cable left, cable right, blue, dropped, green, gold, knot, knot, knot",
  "Lifeline in row 4",
  "Rope, whole: rows 1 to 2, columns 1 to 2, 12 points",
  "Rope, whole: rows 2 to 3, columns 6 to 7, 12 points",
  "Rope, whole: rows 3 to 4, columns 8 to 9, 12 points",
  "Rope, ruined: rows 4 to 5, columns 1 to 2, 12 points lost",
  "Fir, whole: rows 4 to 5, columns 3 to 5, 10 points",
  "Star, whole: rows 4 to 6, columns 6 to 8, 18 points",
  "Gull, whole: rows 6 to 7, columns 5 to 7, 6 points",
  "Heart, whole: rows 7 to 9, columns 5 to 7, 25 points",
  "Fir, whole: rows 8 to 9, columns 1 to 3, 10 points",
]

// Many page tests have figures from the test knitter's games, so its play has to stay as it is.
test "a game is saved as it always was" { expect json.encode(played(8)) == old_save }

test "an old sampler gets the bonus, and has the same picture and description" with test_tabs {
  set_time_limit(120s)
  tab = open_blank_tab()
  tab.store(:local, game_key, old_save)
  tab.store(:local, drawer_key, "[{old_save}]")
  tab.visit("/")
  tab.set_frame_rate(4)
  wait(3s)
  expect tab.texts(css(".care-label :is(h2, p)")) == [
    "Sunday best: 125 points",
    "137 points knitted, and 12 lost to snags",
    "8 whole motifs · 7 scars · 1 lifeline · sampler",
    "Kept in your drawer.",
  ]
  expect tab.name_of(css("#sweater")) == "{old_description.join(". ")}."
  expect_finished_on(on_board(tab), model_of(played(8)))
  tab.click("Your best sweaters")
  expect tab.texts(css(".drawer li")) == ["Sunday best: 125 points Bag 8"]
  expect_finished_on(in_drawer(tab), model_of(played(8)))
}
