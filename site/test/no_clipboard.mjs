#!/usr/bin/env node
// In a browser that refuses to copy, "Dare a friend" gives the link in a notice that stays.
import assert from "node:assert/strict";
import { setTimeout as sleep } from "node:timers/promises";
import { withTab } from "./chromium.mjs";

await withTab([], async tab => {
  await tab.resize(1280, 800);
  await tab.openBag(573337);
  await tab.finish();
  await tab.run(() => {
    navigator.clipboard.writeText = () => Promise.reject(new DOMException("Write permission denied.", "NotAllowedError"));
    document.execCommand = () => false;
  });

  await tab.click(".choices :nth-child(3)");
  await tab.until(() => document.body.innerText.includes("Send your friend"));
  const notices = () => tab.run(() => document.body.innerText.split("\n").filter(line => line.includes("link")));
  const notice = `Send your friend this link: ${tab.origin}/?bag=573337`;
  assert.deepEqual(await notices(), [notice]);
  await sleep(10_000);
  assert.deepEqual(await notices(), [notice]);
});
