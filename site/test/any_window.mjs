#!/usr/bin/env node
// At the usual font size, a turn fits in any window from 360 by 640, or from 640 by 280.
import { withTab } from "./chromium.mjs";
import { crowded, expectSoundLayout, openPosition, turn } from "./layout.mjs";

// These have the limits, some phones and tablets, and both sides of each change in the layout.
const widths = [360, 390, 430, 600, 601, 640, 700, 820, 821, 1020, 1021, 1240, 1241, 1920];
const heights = [280, 320, 359, 360, 420, 599, 600, 639, 640, 700, 740, 800, 1100];

// A touch screen has larger buttons and words.
await Promise.all([false, true].map(isTouch => withTab([], async tab => {
  await tab.send("Emulation.setTouchEmulationEnabled", { enabled: isTouch });
  for (const [position, game] of Object.entries(crowded)) {
    await openPosition(tab, game);
    for (const width of widths) {
      for (const height of heights.filter(height => width >= 640 || height >= 640)) {
        await tab.resize(width, height);
        const isSidewaysPhone = 360 <= height && height < 600;
        const where = `${position} at ${width} by ${height}${isTouch ? ", by touch" : ""}`;
        await expectSoundLayout(tab, isSidewaysPhone ? `${turn}, .bag li` : turn, where);
      }
    }
  }
})));
