// Finds what's wrong with the page's layout, in whatever window it has.
import assert from "node:assert/strict";
import { fourKinds, lostSamplerWithBlues, twoLoopsLeft } from "./scripts.mjs";

// The positions that need the most room. Each has a bag, its moves, and perhaps something to point at.
export const crowded = {
  "a new sweater": [573337],
  "eight tokens": [573337, "draw; green 1 2; draw"],
  "the longest advice": [573337, twoLoopsLeft, ".tag"],
  "a lifeline that would seal": [415, lostSamplerWithBlues, "#lifeline"],
  "the longest news": [415, `${lostSamplerWithBlues}; red 9; purple 8 1; darn blue 2 6`],
  "a sampler": [546, `${fourKinds}; gold 6`],
};

export async function openPosition(tab, [bag, moves, pointedAt]) {
  await tab.openBag(bag);
  if (moves) await tab.play(moves);
  if (pointedAt) await tab.run(selector => document.querySelector(selector).dispatchEvent(new FocusEvent("focus")), pointedAt);

  // Painting the page again for each window would take most of the time.
  await tab.run(() => {
    window.requestAnimationFrame = () => 0;
    document.body.style.opacity = 0;
  });
}

// What a turn needs on the screen.
export const turn = [
  ".score dt", ".score dd", "#sampler", ".patterns li", ".darns", ".tag", "#risk-caption", ".hand", ".turn", ".undo",
  ".advice span",
].join(", ");

// No control or wording may be covered, be off the side or spill from what holds it. Whatever matches
// `onScreen` mustn't need scrolling to either.
export async function expectSoundLayout(tab, onScreen, where) {
  assert.deepEqual(await tab.run(findFaults, onScreen), [], where);
}

// This runs in the page.
function findFaults(onScreen) {
  scrollTo(0, 0);
  const faults = [];
  const all = selector => [...document.querySelectorAll(selector)].filter(it => it.checkVisibility());
  const name = it => `${it.id || it.className || it.localName} "${it.textContent.trim().slice(0, 20)}"`;
  const slack = 0.5;

  // Words are measured themselves, since they can run out of their element.
  const boxOf = it => {
    if (!it.matches("h1, h2, p, dt, dd, small, strong, #risk-caption")) return it.getBoundingClientRect();
    const range = document.createRange();
    range.selectNodeContents(it);
    const [words, own] = [range.getBoundingClientRect(), it.getBoundingClientRect()];
    return new DOMRect(words.x, own.y, words.width, own.height);
  };
  const holds = (outer, inner) => inner.left >= outer.left - slack && inner.right <= outer.right + slack
    && inner.top >= outer.top - slack && inner.bottom <= outer.bottom + slack;
  const overlap = (a, b) => Math.min(a.right, b.right) - Math.max(a.left, b.left) > slack
    && Math.min(a.bottom, b.bottom) - Math.max(a.top, b.top) > slack;

  const { clientWidth, clientHeight, scrollHeight } = document.documentElement;
  for (const it of onScreen ? all(onScreen) : []) {
    if (!holds(new DOMRect(0, 0, clientWidth, clientHeight), boxOf(it))) faults.push(`${name(it)} is off the screen`);
  }

  const parts = all("h1, h2, p, dt, dd, button, .patterns li, .bag, .bag li, .hand, .darns, .advice span, #risk-caption")
    .filter(it => !it.matches(".loop, .darn, .primer *, .patterns li *, .page > :not(header, main, section, .tools, .standing) *"))
    .map(it => [it, boxOf(it)]);
  for (const [i, [it, box]] of parts.entries()) {
    if (!holds(new DOMRect(0, 0, clientWidth, scrollHeight), box)) faults.push(`${name(it)} is off the side`);
    for (const [other, otherBox] of parts.slice(0, i)) {
      if (!other.contains(it) && overlap(box, otherBox)) faults.push(`${name(it)} overlaps ${name(other)}`);
    }
  }

  for (const it of all(".turn > *, .hand > *, .advice span, :is(.patterns, .bag, .care-label) :is(h2, p, button), .bag li")) {
    const holder = it.parentElement.closest(".turn, .hand, .advice, .patterns li, .bag, .care-label");
    const box = boxOf(it);

    // The chosen token is lifted.
    if (it.ariaPressed === "true") box.y += 5;
    if (!holds(holder.getBoundingClientRect(), box)) faults.push(`${name(it)} spills from ${name(holder)}`);
  }

  // The sweater and the bag reach beyond their parts, so they could take a press that's meant for another.
  for (const it of all("button:not(.loop, .darn), .score dd, #sampler, .patterns li, #risk-caption, .advice span")) {
    it.scrollIntoView({ block: "nearest" });
    const box = it.getClientRects()[0];
    const hit = document.elementFromPoint(box.x + box.width / 2, box.y + box.height / 2);
    if (!it.contains(hit)) faults.push(`${name(it)} is under ${hit && name(hit)}`);
  }

  return faults;
}
