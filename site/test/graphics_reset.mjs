#!/usr/bin/env node
// Restarts the browser's graphics, as a driver's crash does, and compares the sweater's pictures.
import assert from "node:assert/strict";
import { withTab } from "./chromium.mjs";
import { board, drawer, expectSame, gpuFlags, reset, savedPicture } from "./pictures.mjs";
import { fourKinds } from "./scripts.mjs";

await withTab(gpuFlags, async tab => {
  await tab.resize(1024, 600);
  await tab.openBag(546);
  await tab.play(fourKinds);
  assert.deepEqual(await tab.texts("#score"), ["53"]);
  const inMidGame = await board(tab);
  await reset(tab);
  expectSame(await board(tab), inMidGame, "the board, with nothing touched");

  await tab.play("gold 6");
  assert.deepEqual(await tab.texts("#score"), ["91"]);
  const afterMove = await board(tab);
  await tab.visit("/");
  expectSame(afterMove, await board(tab), "the board, after a move");

  await tab.play("red 1; gold 2; green 3; blue 4; draw; red 5; purple 7; gold 9; lifeline");
  await tab.finish();
  assert.deepEqual(await tab.texts(".care-label h2"), ["A weekend favorite: 91 points"]);
  const before = { board: await board(tab), saved: await savedPicture(tab), drawer: await drawer(tab) };
  await tab.press(".drawer .primary");
  await reset(tab);
  expectSame(await board(tab), before.board, "the finished board");
  expectSame(await savedPicture(tab), before.saved, "the saved picture");
  expectSame(await drawer(tab), before.drawer, "the drawer");
  await reset(tab);
  expectSame(await drawer(tab), before.drawer, "a drawer that was open");
});
