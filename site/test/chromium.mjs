// Drives the built page through DevTools, for what a page test can't do: a real graphics reset, the
// browser's own font size, and taps that the browser counts as a double one.
import { spawn } from "node:child_process";
import { existsSync, mkdtempSync, readFileSync, rmSync } from "node:fs";
import { createServer } from "node:http";
import { tmpdir } from "node:os";
import { extname, join } from "node:path";
import { setTimeout as sleep } from "node:timers/promises";

const types = { ".html": "text/html", ".js": "text/javascript", ".css": "text/css", ".svg": "image/svg+xml" };

async function serve() {
  const server = createServer((request, response) => {
    const { pathname } = new URL(request.url, "http://127.0.0.1");
    const file = join(process.env.SITE, pathname === "/" ? "index.html" : pathname);
    if (!existsSync(file)) return response.writeHead(404).end();
    response.writeHead(200, { "content-type": types[extname(file)] ?? "text/plain" }).end(readFileSync(file));
  });
  await new Promise(resolve => server.listen(0, "127.0.0.1", resolve));
  return server;
}

// Returns a function that sends a DevTools command, and resolves to its result.
function connect(browser) {
  const waiting = new Map();
  let lastId = 0, unread = "";
  browser.stdio[4].setEncoding("utf8").on("data", chunk => {
    const messages = (unread + chunk).split("\0");
    unread = messages.pop();
    for (const message of messages.map(text => JSON.parse(text))) waiting.get(message.id)?.(message);
  });
  return (method, params = {}, sessionId) => new Promise((resolve, reject) => {
    waiting.set(++lastId, ({ result, error }) => error ? reject(new Error(`${method}: ${error.message}`)) : resolve(result));
    browser.stdio[3].write(JSON.stringify({ id: lastId, method, params, sessionId }) + "\0");
  });
}

// Runs `steps` with a tab in a new browser.
export async function withTab(flags, steps) {
  const server = await serve();
  const profile = mkdtempSync(join(tmpdir(), "dropped-stitch-"));
  const browser = spawn(process.env.CHROME ?? process.env.CHROME_PATH ?? "chromium", [
    "--headless", "--remote-debugging-pipe", "--mute-audio", `--user-data-dir=${profile}`,
    ...(process.env.STET_NO_BROWSER_SANDBOX ? ["--no-sandbox"] : []),
    ...flags,
  ], { detached: true, stdio: ["ignore", "ignore", "ignore", "pipe", "pipe"] });
  const exited = new Promise(resolve => browser.on("exit", resolve));
  try {
    const send = connect(browser);
    const { targetId } = await send("Target.createTarget", { url: "about:blank" });
    const { sessionId } = await send("Target.attachToTarget", { targetId, flatten: true });
    await steps(new Tab((method, params) => send(method, params, sessionId), server.address().port));
  } finally {
    // Its helpers are in its process group, and would go on writing to the profile.
    process.kill(-browser.pid, "SIGKILL");
    await exited;
    server.close();
    rmSync(profile, { recursive: true, force: true, maxRetries: 10 });
  }
}

class Tab {
  constructor(send, port) {
    this.send = send;
    this.tappedAt = 0;
    this.origin = `http://127.0.0.1:${port}`;
  }

  // Calls a function in the page.
  async run(code, ...args) {
    const expression = `(${code})(...${JSON.stringify(args)})`;
    const { result, exceptionDetails } = await this.send("Runtime.evaluate", { expression, awaitPromise: true, returnByValue: true });
    if (exceptionDetails) throw new Error(exceptionDetails.exception.description);
    return result.value;
  }

  async until(condition, ...args) {
    for (const start = Date.now(); Date.now() - start < 60_000; await sleep(20)) {
      if (await this.run(condition, ...args)) return;
    }
    throw new Error(`this never came true: ${condition}`);
  }

  resize(width, height) {
    return this.send("Emulation.setDeviceMetricsOverride", { width, height, deviceScaleFactor: 1, mobile: false });
  }

  // This is the browser's own setting, which is usually 16.
  setFontSize(size) {
    return this.send("Page.setFontSizes", { fontSizes: { standard: size } });
  }

  async visit(path) {
    await this.run(() => { window.isStale = true; });
    await this.send("Page.navigate", { url: this.origin + path });
    await this.until(() => !window.isStale && document.querySelector("#sweater") !== null);
  }

  // Starts a bag afresh, with nothing animated.
  async openBag(seed) {
    await this.send("Emulation.setEmulatedMedia", { features: [{ name: "prefers-reduced-motion", value: "reduce" }] });
    await this.send("Storage.clearDataForOrigin", { origin: this.origin, storageTypes: "local_storage" });
    await this.visit(`/?bag=${seed}`);
    await this.until(number => document.querySelector(".bag p").textContent === number, `No. ${seed}`);
  }

  texts(selector) {
    return this.run(selector => [...document.querySelectorAll(selector)].map(it => it.textContent.trim()), selector);
  }

  frames(count) {
    return this.run(async count => {
      for (let i = 0; i < count; i++) await new Promise(requestAnimationFrame);
    }, count);
  }

  box(selector) {
    return this.run(selector => document.querySelector(selector).getBoundingClientRect().toJSON(), selector);
  }

  // Clicks with the mouse, and so on whatever is on top at the element's middle.
  async click(selector) {
    await this.run(selector => document.querySelector(selector).scrollIntoView({ block: "nearest" }), selector);
    const { x, y, width, height } = await this.box(selector);
    for (const type of ["mousePressed", "mouseReleased"]) {
      await this.send("Input.dispatchMouseEvent", { type, x: x + width / 2, y: y + height / 2, button: "left", clickCount: 1 });
    }
  }

  // The middle of a stitch's place on the screen. Rows and columns count from 1.
  async cell(row, column) {
    const front = await this.box(".darns");
    return { x: front.x + (column - 0.5) * front.width / 9, y: front.bottom - (row - 0.5) * front.height / 10 };
  }

  // Two points in neighboring places, each 9 pixels from the edge that they share.
  async astride(first, second) {
    const [from, to] = [await this.cell(...first), await this.cell(...second)];
    return [-9, 9].map(away => ({
      x: (from.x + to.x) / 2 + away * Math.sign(to.x - from.x),
      y: (from.y + to.y) / 2 + away * Math.sign(to.y - from.y),
    }));
  }

  // Taps each point, this many milliseconds after the last. The taps carry their times, so that a
  // busy machine doesn't stretch them. The first is too late to be the rest of an earlier one.
  async tapQuickly(points, interval) {
    await this.send("Emulation.setTouchEmulationEnabled", { enabled: true });
    await sleep(Math.max(0, this.tappedAt + 600 - Date.now()));
    const start = Date.now();
    for (const [i, point] of points.entries()) {
      const time = start + i * interval;
      await sleep(Math.max(0, time + 20 - Date.now()));
      await this.send("Input.dispatchTouchEvent", { type: "touchStart", touchPoints: [point], timestamp: time / 1000 });
      await this.send("Input.dispatchTouchEvent", { type: "touchEnd", touchPoints: [], timestamp: (time + 20) / 1000 });
    }
    await this.frames(3);
    this.tappedAt = Date.now();
  }

  // Works a control without a pointer, and lets any snag land.
  async press(selector) {
    await this.run(selector => document.querySelector(selector).click(), selector);
    await this.until(() => document.querySelector(".drawn-snag") === null);
  }

  // Plays a script such as "draw; red 2 8; darn green 1 3; lifeline; finish".
  async play(script) {
    for (const step of script.split("; ")) {
      const [word, ...rest] = step.split(" ");
      if (word === "draw" || word === "lifeline") {
        await this.press(`#${word}`);
      } else if (word === "finish") {
        await this.finish();
      } else if (word === "darn") {
        await this.press(`.token[aria-label^=${rest[0]}]`);
        await this.press(`[aria-label="Darn row ${rest[1]}, column ${rest[2]}"]`);
      } else {
        await this.press(`.token[aria-label^=${word}]`);
        for (const column of rest) await this.press(`.loop:nth-child(${column})`);
      }
    }
  }

  // Knits the hand's first token in the leftmost open loop, and draws when the hand is empty, until
  // the game is over.
  async finish() {
    while ((await this.texts(".care-label")).length === 0) {
      const steps = (await this.texts(".token")).length === 0 ? ["#draw"] : [".token", ".loop.ready"];
      for (const selector of steps) await this.press(selector);
    }
  }
}
