// Opens the built site in Chromium, for the few things that a page test can't make a browser do.
import { spawn } from "node:child_process";
import { once } from "node:events";
import { mkdtemp, readFile, rm } from "node:fs/promises";
import { createServer } from "node:http";
import { tmpdir } from "node:os";
import { extname, join } from "node:path";
import { setTimeout as sleep } from "node:timers/promises";

const patience = 60_000;
const contentTypes = { ".html": "text/html", ".js": "text/javascript", ".css": "text/css" };

// Runs `play` on a page of the game, and then stops everything that it started.
export async function withGame(play) {
  const server = createServer(serveFile).listen(0, "127.0.0.1");
  await once(server, "listening");
  const profile = await mkdtemp(join(tmpdir(), "chalk-"));
  const chromium = spawn(
    process.env.CHROME_PATH ?? "chromium",
    [
      "--headless",
      "--no-sandbox",
      "--remote-debugging-pipe",
      "--disable-background-networking",
      "--disable-gpu-process-crash-limit",
      `--user-data-dir=${profile}`,
    ],
    { stdio: ["ignore", "ignore", "ignore", "pipe", "pipe"] },
  );
  const closed = once(chromium, "close");
  const send = connect(chromium);

  try {
    await play(new Game(send, `http://127.0.0.1:${server.address().port}`));
  } finally {
    chromium.kill();
    await closed;
    server.close();
    await rm(profile, { recursive: true, force: true, maxRetries: 10 });
  }
}

async function serveFile(request, response) {
  const { pathname } = new URL(request.url, "http://localhost");
  const file = join(process.env.SITE, pathname === "/" ? "index.html" : pathname);
  try {
    const body = await readFile(file);
    response.writeHead(200, { "content-type": contentTypes[extname(file)] ?? "text/plain" }).end(body);
  } catch {
    response.writeHead(404).end();
  }
}

// The DevTools protocol is JSON, with a zero byte after each message.
function connect(chromium) {
  const waiting = new Map();
  let unread = "";
  let lastId = 0;

  chromium.stdio[4].setEncoding("utf8").on("data", (text) => {
    const messages = (unread + text).split("\0");
    unread = messages.pop();
    for (const { id, result, error } of messages.map((message) => JSON.parse(message))) {
      if (error) waiting.get(id)?.reject(new Error(error.message));
      else waiting.get(id)?.resolve(result);
      waiting.delete(id);
    }
  });

  return (method, params = {}, sessionId) =>
    new Promise((resolve, reject) => {
      waiting.set(++lastId, { resolve, reject });
      chromium.stdio[3].write(JSON.stringify({ id: lastId, method, params, sessionId }) + "\0");
      setTimeout(() => reject(new Error(`no answer to ${method} ${JSON.stringify(params)}`)), patience).unref();
    });
}

class Game {
  constructor(send, origin) {
    this.sendToBrowser = send;
    this.origin = origin;
  }

  send(method, params) {
    return this.sendToBrowser(method, params, this.tab.sessionId);
  }

  // Opens the page in a new private window, so nothing is saved. `isStill` stops the fidgeting.
  async open({ width = 1280, height = 800, isStill = false } = {}) {
    if (this.profile) await this.sendToBrowser("Target.disposeBrowserContext", this.profile);
    this.profile = await this.sendToBrowser("Target.createBrowserContext");
    const { targetId } = await this.sendToBrowser("Target.createTarget", { url: "about:blank", ...this.profile });
    this.tab = await this.sendToBrowser("Target.attachToTarget", { targetId, flatten: true });
    await this.send("Emulation.setDeviceMetricsOverride", { width, height, deviceScaleFactor: 1, mobile: false });
    await this.send("Emulation.setEmulatedMedia", {
      features: [{ name: "prefers-reduced-motion", value: isStill ? "reduce" : "no-preference" }],
    });
    await this.send("Page.navigate", { url: this.origin });
    await this.until("the room shows", () => this.run(() => !!document.querySelector(".stage")));
    await this.settle();
  }

  // Calls `code` in the page. Its arguments and its result travel as JSON.
  async run(code, ...args) {
    const { result, exceptionDetails } = await this.send("Runtime.evaluate", {
      expression: `(${code})(...${JSON.stringify(args)})`,
      awaitPromise: true,
      returnByValue: true,
    });
    if (exceptionDetails) throw new Error(exceptionDetails.exception.description);
    return result.value;
  }

  async until(what, condition) {
    const deadline = Date.now() + patience;
    while (!(await condition())) {
      if (Date.now() > deadline) throw new Error(`gave up waiting until ${what}`);
      await sleep(50);
    }
  }

  // Waits for the page to paint what has changed.
  settle() {
    return this.run(async () => {
      for (let frame = 0; frame < 3; frame++) await new Promise(requestAnimationFrame);
    });
  }

  text(selector) {
    return this.run((selector) => document.querySelector(selector)?.textContent, selector);
  }

  async click(label) {
    await this.run((label) => {
      [...document.querySelectorAll("button")].find((button) => button.textContent.trim() === label).click();
    }, label);
    await this.settle();
  }

  // Where the middle of each cell is in the window.
  async pointsOf(cells) {
    const room = await this.run(() => document.querySelector(".stage").getBoundingClientRect().toJSON());
    const scale = room.width / 160;
    return cells.map(([across, down]) => ({ x: room.x + (across + 0.5) * scale, y: room.y + (down + 0.5) * scale }));
  }

  // `pointer` is "mouse" or "finger", and `act` is "press", "move" or "lift".
  point(pointer, act, point) {
    if (pointer === "mouse") {
      const type = { press: "mousePressed", move: "mouseMoved", lift: "mouseReleased" }[act];
      return this.send("Input.dispatchMouseEvent", { type, button: "left", ...point });
    }

    const type = { press: "touchStart", move: "touchMove", lift: "touchEnd" }[act];
    return this.send("Input.dispatchTouchEvent", { type, touchPoints: act === "lift" ? [] : [point] });
  }

  // The red, green, blue and opacity of a canvas at a cell.
  colorAt(selector, [across, down]) {
    return this.run((selector, across, down) => {
      // Reading a canvas itself could make Chromium take it off the GPU.
      const canvas = document.querySelector(selector);
      const scale = canvas.width / 160;
      const pen = new OffscreenCanvas(1, 1).getContext("2d", { willReadFrequently: true });
      pen.drawImage(canvas, -(across + 0.5) * scale, -(down + 0.5) * scale);
      return [...pen.getImageData(0, 0, 1, 1).data];
    }, selector, across, down);
  }

  async showsChalk(cell) {
    const [red, green, blue, opacity] = await this.colorAt("#chalk", cell);
    return opacity > 150 && Math.min(red, green) > 215 && blue > 200;
  }
}
