// Reads the sweater's pictures, each as the text of a PNG, and resets the graphics under them.
import assert from "node:assert/strict";

// With these, canvases are drawn by a GPU that's emulated.
export const gpuFlags = [
  "--enable-gpu", "--use-angle=swiftshader", "--enable-unsafe-swiftshader", "--ignore-gpu-blocklist",
  "--enable-gpu-rasterization", "--disable-gpu-process-crash-limit",
];

// A canvas of the test's own shows that the graphics really are reset.
export async function crash(tab) {
  await tab.run(() => {
    const canvas = document.createElement("canvas");
    window.witness = { canvas, wasLost: false, isRestored: false };
    canvas.addEventListener("contextlost", () => { witness.wasLost = true; });
    canvas.addEventListener("contextrestored", () => { witness.isRestored = true; });
    canvas.getContext("2d").fillRect(0, 0, 1, 1);
    canvas.toDataURL();
  });
  await tab.send("Browser.crashGpuProcess");
}

// Takes the steps in `meanwhile` as soon as the graphics are lost, and returns once they're back.
export async function recover(tab, meanwhile = () => {}) {
  await tab.until(() => witness.wasLost);
  await meanwhile();

  // Each canvas comes back in its own time.
  await tab.until(() => witness.isRestored
    && [...document.querySelectorAll("canvas")].every(it => !it.getContext("2d").isContextLost()));
}

export async function reset(tab, meanwhile) {
  await crash(tab);
  await recover(tab, meanwhile);
}

export async function canvases(tab, selector) {
  await tab.frames(4);
  return tab.run(selector => [...document.querySelectorAll(selector)].map(it => it.toDataURL()).join(" "), selector);
}

export function board(tab) {
  return canvases(tab, "#sweater");
}

// Leaves the drawer open.
export async function drawer(tab) {
  if ((await tab.texts(".drawer")).length === 0) await tab.press('[aria-label="Your best sweaters"]');
  return canvases(tab, ".drawer canvas");
}

// This is null if the page says that it couldn't make one.
export async function savedPicture(tab) {
  await tab.send("Browser.setDownloadBehavior", { behavior: "deny" });
  await tab.run(() => {
    window.saved = null;
    window.addressOf ??= URL.createObjectURL;
    URL.createObjectURL = file => {
      const reader = new FileReader();
      reader.onload = () => { window.saved = reader.result; };
      reader.readAsDataURL(file);
      return addressOf(file);
    };
  });
  await tab.press(".choices :nth-child(2)");
  await tab.until(() => saved !== null || document.body.textContent.includes("couldn't make the picture"));
  return tab.run(() => saved);
}

export function expectSame(seen, expected, what) {
  // An empty canvas packs into far less.
  assert.ok(expected.length > 100_000, `${what}: there's no sweater to compare with`);
  assert.ok(seen === expected, `${what}: it isn't the same sweater`);
}
