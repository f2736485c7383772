#!/usr/bin/env node
// Quick taps that are close together, which the browser counts as a double tap.
import assert from "node:assert/strict";
import { withTab } from "./chromium.mjs";
import { ruinedGull } from "./scripts.mjs";

const hand = tab => tab.run(() => [...document.querySelectorAll(".token")].map(it => it.ariaLabel.split(" ")[0]).join(" "));
const heard = tab => tab.run(() => document.querySelector("#sweater").ariaLabel);

// The middle of a stitch's place on the screen, and its size. Rows and columns count from 1.
async function cell(tab, row, column) {
  const front = await tab.box(".darns");
  const [width, height] = [front.width / 9, front.height / 10];
  return { x: front.x + (column - 0.5) * width, y: front.bottom - (row - 0.5) * height, width, height };
}

// Two points in neighboring places, each 9 pixels from the edge that they share.
async function astride(tab, first, second) {
  const [from, to] = [await cell(tab, ...first), await cell(tab, ...second)];
  return [-9, 9].map(away => ({
    x: (from.x + to.x) / 2 + away * Math.sign(to.x - from.x),
    y: (from.y + to.y) / 2 + away * Math.sign(to.y - from.y),
  }));
}

await withTab([], async tab => {
  for (const [width, height] of [[390, 800], [844, 390]]) {
    await tab.resize(width, height);
    await tab.openBag(573337);
    await tab.play("draw; green");
    await tab.tapQuickly(await astride(tab, [5, 1], [5, 2]), 250);
    assert.match(await heard(tab), /Row 1: green, green, open/);
    assert.equal(await hand(tab), "purple green blue");

    await tab.play("green 3; purple 4; blue 6; draw; red 7 8");
    const { x, y } = await cell(tab, 5, 9);
    await tab.tapQuickly([{ x, y }, { x, y }], 150);
    assert.match(await heard(tab), /Row 2: (open, ){8}open\. Row 1: .*, blue, red, red, red\./);
    assert.equal(await hand(tab), "purple green");
  }

  await tab.resize(390, 800);
  await tab.openBag(415);
  await tab.play(`${ruinedGull}; blue`);
  assert.deepEqual(await tab.texts("#score, #lifeline small"), ["65", "Secures 40 points", "Seals 4 stitches"]);
  await tab.tapQuickly(await astride(tab, [1, 6], [2, 6]), 250);
  assert.equal((await heard(tab)).match(/darned blue/g).length, 2);
  assert.deepEqual(await tab.texts("#score, #lifeline .warning"), ["91", "Seals 2 stitches"]);
  assert.equal((await hand(tab)).match(/blue/g).length, 2);
});
