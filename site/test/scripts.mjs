// Games for `Tab.play`, with rows and columns counted from 1. Each is the game of the same name in
// src/scripts.tests.

// In bag 573337, this leaves row 1 with open loops in columns 8 and 9.
export const twoLoopsLeft = "draw; green 1 2 3; purple 4; blue 6; draw; red 7";

// In bag 546, this leaves a whole motif of every kind but the star, which needs a gold in column 6.
export const fourKinds = [
  "draw; green 5; red 2 8",
  "draw; green 3; blue 6; gold 7; red 9",
  "draw; green 4; red 1; green 4; blue 5; gold 6; red 3 1 2",
  "draw; blue 7; purple 8; red 3 1; gold 6",
  "draw; gold 5 7; red 2; blue 4",
  "draw; purple 8",
].join("; ");

// In bag 73, the last draw's snag ruins a fir, and drops the green in row 1, column 3.
export const ruinedFir = [
  "draw; purple 9; gold 4; red 6; green 3 1",
  "draw; green 2; red 7 5",
  "draw; purple 9; green 2; red 6; blue 1",
  "draw",
].join("; ");

// In bag 415, this leaves four blues in the hand, and two dropped in rows 1 and 2 of column 6.
export const lostSamplerWithBlues = [
  "draw; blue 7 6; green 2; gold 8",
  "draw; green 3; purple 4",
  "draw; green 1; blue 6; gold 9 7 8; red 3",
  "draw; purple 5; green 2; blue 1; gold 8; red 2 3 4",
  "draw; blue 7; red 6",
  "draw; blue 5; red 9 4 2; darn green 1 1",
  "draw; red 1 3; green 5 7",
  "draw",
].join("; ");

// In bag 106, this drops a blue in row 1, column 4, and a cable in row 2, columns 8 and 9.
export const droppedCables = [
  "draw; gold 5; red 2; blue 4; green 8 7",
  "draw; green 6; red 3",
  "draw; gold 1; purple 9 8; gold 6; red 2 1",
  "draw; green 7; gold 5 3",
  "draw",
].join("; ");
