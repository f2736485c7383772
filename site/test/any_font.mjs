#!/usr/bin/env node
// At any font size from 16 to 24, a window of 1024 by 600 or more has nothing covered or off the side.
import assert from "node:assert/strict";
import { withTab } from "./chromium.mjs";
import { crowded, expectSoundLayout, openPosition } from "./layout.mjs";
import { lostSamplerWithBlues } from "./scripts.mjs";

const positions = {
  "eight tokens": crowded["eight tokens"],
  "seven tokens": [573337, "draw; green 1 2; draw; green 3"],
  "the longest advice": crowded["the longest advice"],
  "a lifeline that would seal": crowded["a lifeline that would seal"],
  "a finished sweater": [415, `${lostSamplerWithBlues}; finish`],
};

// Each size has common windows, and those that are just large enough for a roomier layout.
function windows(size) {
  const justOver = ems => Math.floor(ems * size) + 1;
  const widths = [1024, 1280, 1366, 1920, justOver(63.75), justOver(77.5)].filter(width => width >= 1024);
  return widths.flatMap(width => [600, 650, 720, 40 * size, 1200].map(height => [width, height]));
}

await Promise.all([false, true].map(isTouch => withTab([], async tab => {
  await tab.send("Emulation.setTouchEmulationEnabled", { enabled: isTouch });
  for (const [position, game] of Object.entries(positions)) {
    await openPosition(tab, game);
    for (const size of [16, 17, 18, 20, 22, 24]) {
      await tab.setFontSize(size);
      for (const [width, height] of windows(size)) {
        await tab.resize(width, height);
        await expectSoundLayout(tab, "", `${position}, size ${size} at ${width} by ${height}${isTouch ? ", by touch" : ""}`);
      }
    }
  }
})));

// With a large font and a full hand, Undo takes a real click in a laptop's window.
await withTab([], async tab => {
  const greens = async () => (await tab.texts(".token[aria-label^=green]")).length;
  await tab.openBag(573337);
  await tab.play("draw; green 1 2; draw");
  for (const size of [24, 20]) {
    for (const [width, height] of [[1280, 600], [1024, 600], [1280, 720], [1366, 650]]) {
      await tab.setFontSize(size);
      await tab.resize(width, height);
      assert.equal((await tab.texts(".token")).length, 8);
      await tab.play("green 3");
      assert.equal(await greens(), 1);
      await tab.click(".undo");
      assert.equal(await greens(), 2, `size ${size} at ${width} by ${height}`);
    }
  }
});
