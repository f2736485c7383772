#!/usr/bin/env node
// Quick taps on each kind of neighbors on the board make the moves that the player meant. They're
// close enough together for the browser to count them as a double tap.
import assert from "node:assert/strict";
import { withTab } from "./chromium.mjs";
import { droppedCables, lostSamplerWithBlues, twoLoopsLeft } from "./scripts.mjs";

const [upright, sideways] = [[390, 800], [844, 390]];
const edges = [1, 2, 3, 4, 5, 6, 7, 8].flatMap(left => [[left, left + 1], [left + 1, left]]);

// These pairs are tapped with the phone held either way.
const twoColumns = [[5, 1], [5, 2], "green 1 2", { heard: /Row 1: green, green, open/, hand: "purple green blue" }];
const lastLoopTwice = [[5, 9], [5, 9], "red 9", {
  interval: 150,
  heard: /Row 2: (open, ){8}open\. Row 1: .*, blue, red, red, red\./,
  hand: "purple green",
}];

// Each has a window, a bag, a game, and pairs of places with the moves that quick taps on them should
// make. A pair may also give the milliseconds between its taps, and what the page should then show.
const everyKindOfPair = [
  [upright, 573337, "draw; green", [twoColumns, ...edges.slice(1).map(([from, to]) => [[5, from], [5, to], `green ${from} ${to}`])]],
  [upright, 573337, twoLoopsLeft, [
    [[5, 8], [5, 9], "red 8 9"],
    [[5, 9], [5, 8], "red 9 8"],
  ]],
  [upright, 573337, `${twoLoopsLeft}; red 8`, [
    [[5, 9], [5, 8], "red 9; purple 8"],
    [[5, 9], [6, 9], "red 9"],
    lastLoopTwice,
  ]],
  [upright, 415, `${lostSamplerWithBlues}; blue`, [
    [[2, 6], [1, 6], "darn blue 2 6; darn blue 1 6"],
    [[1, 6], [2, 6], "darn blue 1 6; darn blue 2 6", {
      before: ["65", "Secures 40 points", "Seals 4 stitches"],
      after: ["91", "Seals 2 stitches"],
      heard: /^(?!(.*darned blue){3})(.*darned blue){2}/, // Two, and not three.
      hand: "red purple purple blue blue",
    }],
  ]],
  [upright, 106, `${droppedCables}; blue`, [
    [[1, 4], [1, 5], "darn blue 1 4; blue 5"],
    [[1, 3], [1, 4], "blue 3; darn blue 1 4"],
    [[1, 4], [1, 4], "darn blue 1 4"],
    [[1, 4], [2, 4], "darn blue 1 4"],
    [[2, 4], [1, 4], "blue 4"],
  ]],
  [upright, 106, `${droppedCables}; purple`, [
    [[2, 9], [1, 9], "darn purple 2 9"],
    [[2, 8], [2, 9], "darn purple 2 8"],
  ]],
  [sideways, 573337, "draw; green", [twoColumns]],
  [sideways, 573337, `${twoLoopsLeft}; red 8`, [lastLoopTwice]],
];

await withTab([], async tab => {
  const saved = () => tab.run(() => localStorage.getItem("dropped-stitch.game"));
  const labels = selector => tab.run(selector => [...document.querySelectorAll(selector)].map(it => it.ariaLabel), selector);
  for (const [size, bag, game, pairs] of everyKindOfPair) {
    await tab.resize(...size);
    await tab.openBag(bag);
    await tab.play(game);
    const [start, color] = [await saved(), game.split("; ").at(-1).split(" ")[0]];
    const takeBack = async () => {
      while (await saved() !== start) await tab.press(".undo");
      await tab.play(color);
    };

    for (const [first, second, moves, { interval = 250, before, after, heard, hand } = {}] of pairs) {
      await tab.play(moves);
      const expected = await saved();
      await takeBack();
      if (before) assert.deepEqual(await tab.texts("#score, #lifeline small"), before);
      await tab.tapQuickly(await tab.astride(first, second), interval);
      assert.equal(await saved(), expected, `in bag ${bag}, taps on ${first} and ${second} should play ${moves}`);
      if (after) assert.deepEqual(await tab.texts("#score, #lifeline .warning"), after);
      if (heard) assert.match((await labels("#sweater"))[0], heard);
      if (hand) assert.equal((await labels(".token")).map(name => name.split(" ")[0]).join(" "), hand);
      await takeBack();
    }
  }
});
