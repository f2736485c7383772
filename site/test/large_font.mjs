#!/usr/bin/env node
// With a large font and a full hand, a laptop's window hides nothing, and Undo can be clicked.
import assert from "node:assert/strict";
import { withTab } from "./chromium.mjs";
import { expectSoundLayout } from "./layout.mjs";

await withTab([], async tab => {
  await tab.openBag(573337);
  await tab.play("draw; green 1 2; draw");
  for (const size of [24, 20]) {
    for (const [width, height] of [[1280, 600], [1024, 600], [1280, 720], [1366, 650]]) {
      const where = `size ${size} at ${width} by ${height}`;
      await tab.setFontSize(size);
      await tab.resize(width, height);
      assert.equal((await tab.texts(".token")).length, 8);
      await expectSoundLayout(tab, "", where);
      await tab.play("green 3");
      assert.equal((await tab.texts(".token[aria-label^=green]")).length, 1);
      await expectSoundLayout(tab, "", where);
      await tab.click(".undo");
      assert.equal((await tab.texts(".token[aria-label^=green]")).length, 2, where);
    }
  }
});
