#!/usr/bin/env node
// Quick taps on each kind of neighbors on the board make the moves that the player meant.
import assert from "node:assert/strict";
import { withTab } from "./chromium.mjs";
import { droppedCables, lostSamplerWithBlues, twoLoopsLeft } from "./scripts.mjs";

const edges = [1, 2, 3, 4, 5, 6, 7, 8].flatMap(left => [[left, left + 1], [left + 1, left]]);

// Each has a bag, a game, and pairs of places with the moves that quick taps on them should make.
const everyKindOfPair = [
  [573337, "draw; green", edges.map(([from, to]) => [[5, from], [5, to], `green ${from} ${to}`])],
  [573337, twoLoopsLeft, [
    [[5, 8], [5, 9], "red 8 9"],
    [[5, 9], [5, 8], "red 9 8"],
  ]],
  [573337, `${twoLoopsLeft}; red 8`, [
    [[5, 9], [5, 8], "red 9; purple 8"],
    [[5, 9], [6, 9], "red 9"],
  ]],
  [415, `${lostSamplerWithBlues}; blue`, [[[2, 6], [1, 6], "darn blue 2 6; darn blue 1 6"]]],
  [106, `${droppedCables}; blue`, [
    [[1, 4], [1, 5], "darn blue 1 4; blue 5"],
    [[1, 3], [1, 4], "blue 3; darn blue 1 4"],
    [[1, 4], [1, 4], "darn blue 1 4"],
    [[1, 4], [2, 4], "darn blue 1 4"],
    [[2, 4], [1, 4], "blue 4"],
  ]],
  [106, `${droppedCables}; purple`, [
    [[2, 9], [1, 9], "darn purple 2 9"],
    [[2, 8], [2, 9], "darn purple 2 8"],
  ]],
];

await withTab([], async tab => {
  const saved = () => tab.run(() => localStorage.getItem("dropped-stitch.game"));
  await tab.resize(390, 800);
  for (const [bag, game, pairs] of everyKindOfPair) {
    await tab.openBag(bag);
    await tab.play(game);
    const [start, color] = [await saved(), game.split("; ").at(-1).split(" ")[0]];
    const takeBack = async () => {
      while (await saved() !== start) await tab.press(".undo");
      await tab.play(color);
    };

    for (const [first, second, moves] of pairs) {
      await tab.play(moves);
      const expected = await saved();
      await takeBack();
      await tab.tapQuickly(await tab.astride(first, second), 250);
      assert.equal(await saved(), expected, `in bag ${bag}, taps on ${first} and ${second} should play ${moves}`);
      await takeBack();
    }
  }
});
