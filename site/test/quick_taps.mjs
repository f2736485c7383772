#!/usr/bin/env node
// Quick taps that are close together, which the browser counts as a double tap.
import assert from "node:assert/strict";
import { withTab } from "./chromium.mjs";
import { lostSamplerWithBlues } from "./scripts.mjs";

const hand = tab => tab.run(() => [...document.querySelectorAll(".token")].map(it => it.ariaLabel.split(" ")[0]).join(" "));
const heard = tab => tab.run(() => document.querySelector("#sweater").ariaLabel);

await withTab([], async tab => {
  for (const [width, height] of [[390, 800], [844, 390]]) {
    await tab.resize(width, height);
    await tab.openBag(573337);
    await tab.play("draw; green");
    await tab.tapQuickly(await tab.astride([5, 1], [5, 2]), 250);
    assert.match(await heard(tab), /Row 1: green, green, open/);
    assert.equal(await hand(tab), "purple green blue");

    await tab.play("green 3; purple 4; blue 6; draw; red 7 8");
    const point = await tab.cell(5, 9);
    await tab.tapQuickly([point, point], 150);
    assert.match(await heard(tab), /Row 2: (open, ){8}open\. Row 1: .*, blue, red, red, red\./);
    assert.equal(await hand(tab), "purple green");
  }

  await tab.resize(390, 800);
  await tab.openBag(415);
  await tab.play(`${lostSamplerWithBlues}; blue`);
  assert.deepEqual(await tab.texts("#score, #lifeline small"), ["65", "Secures 40 points", "Seals 4 stitches"]);
  await tab.tapQuickly(await tab.astride([1, 6], [2, 6]), 250);
  assert.equal((await heard(tab)).match(/darned blue/g).length, 2);
  assert.deepEqual(await tab.texts("#score, #lifeline .warning"), ["91", "Seals 2 stitches"]);
  assert.equal((await hand(tab)).match(/blue/g).length, 2);
});
