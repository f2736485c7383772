#!/usr/bin/env node
// Whatever the player is doing when the graphics are reset, every canvas ends up as a reload paints it.
// It takes over a minute, so the gate leaves it out. README.md says how to run it.
import { withTab } from "../test/chromium.mjs";
import { canvases, crash, drawer, expectSame, gpuFlags, recover, reset, savedPicture } from "../test/pictures.mjs";
import { ruinedFir } from "../test/scripts.mjs";

// Each is what goes on across one reset, and they follow one another in one game.
const moments = {
  "a ladder that's outlined": tab => reset(tab),
  "a move while the graphics are away": tab => reset(tab, () => tab.play("gold 4")),
  "a resize while they're away": tab => reset(tab, () => tab.resize(700, 700)),
  "a second reset before the first is over": tab => reset(tab, () => reset(tab)),
  "a tab that's hidden": async tab => {
    const { targetId } = await tab.send("Target.createTarget", { url: "about:blank" });
    await tab.until(() => document.hidden);
    await crash(tab);
    await tab.send("Target.closeTarget", { targetId });
    await recover(tab);
  },
  "a picture that's saved while they're away": async tab => {
    await tab.finish();
    const before = await savedPicture(tab);
    await reset(tab, async () => expectSame(await savedPicture(tab), before, "the saved picture"));
  },
  "a picture that's saved before the browser knows of the crash": async tab => {
    const before = await savedPicture(tab);
    await crash(tab);
    const saved = await savedPicture(tab);
    if (saved !== null) expectSame(saved, before, "a picture that was saved in the crash");
    await recover(tab);
  },
  "a drawer that's opened while they're away": tab => reset(tab, () => drawer(tab)),
};

await withTab(gpuFlags, async tab => {
  await tab.resize(1024, 600);
  await tab.openBag(73);
  await tab.play(ruinedFir);
  await tab.press(".token[aria-label^=green]");
  for (const [moment, steps] of Object.entries(moments)) {
    await steps(tab);
    const [seen, hasDrawer] = [await canvases(tab, "canvas"), (await tab.texts(".drawer")).length > 0];
    const chosen = await tab.run(() => [...document.querySelectorAll(".token")].findIndex(it => it.ariaPressed === "true"));
    await tab.visit("/");
    if (hasDrawer) await drawer(tab);
    if (chosen >= 0) await tab.press(`.token:nth-child(${chosen + 1})`);
    expectSame(seen, await canvases(tab, "canvas"), moment);
  }
});

// A browser stops using the GPU for a canvas that's often read. A reset then spares that one, and
// still wipes those that are off the page.
await withTab(gpuFlags, async tab => {
  const readOften = () => tab.run(() => {
    for (let i = 0; i < 10; i++) document.querySelector("#sweater").getContext("2d").getImageData(0, 0, 1, 1);
  });
  await tab.resize(1024, 600);
  await tab.openBag(73);
  await tab.play("draw");
  await tab.frames(4);
  await readOften();
  await tab.play("purple 9; green 3 1");
  const before = await canvases(tab, "canvas");
  await tab.press(".undo");
  await reset(tab);
  await tab.play("green 1");
  expectSame(await canvases(tab, "canvas"), before, "a board that the reset spared");
});
