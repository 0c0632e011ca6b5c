// Opens the built site in Chromium, for what Stet's page tests can't do: force the colors, as a
// high-contrast theme does, and read them off the screen.
import { spawn } from "node:child_process";
import { once } from "node:events";
import { mkdtemp, readFile, rm } from "node:fs/promises";
import { createServer } from "node:http";
import { tmpdir } from "node:os";
import { extname, join } from "node:path";
import { setTimeout as sleep } from "node:timers/promises";

const contentTypes = { ".html": "text/html", ".js": "text/javascript", ".css": "text/css" };

async function serve(folder) {
  const server = createServer(async (request, response) => {
    const path = request.url === "/" ? "/index.html" : request.url;
    const body = await readFile(join(folder, path)).catch(() => null);
    response.writeHead(body ? 200 : 404, { "content-type": contentTypes[extname(path)] ?? "text/plain" });
    response.end(body);
  });
  await once(server.listen(0, "127.0.0.1"), "listening");
  return server;
}

// Returns a function that sends Chromium a command of its DevTools protocol, and gives the result.
function connect(chromium) {
  const waiting = [];
  let unread = "";
  chromium.stdio[4].setEncoding("utf8").on("data", (text) => {
    const messages = (unread + text).split("\0");
    unread = messages.pop();
    for (const { id, result, error } of messages.map((message) => JSON.parse(message))) {
      if (error) waiting[id].reject(new Error(error.message));
      else waiting[id]?.resolve(result);
    }
  });
  return (method, params, sessionId) => new Promise((resolve, reject) => {
    const id = waiting.push({ resolve, reject }) - 1;
    chromium.stdio[3].write(JSON.stringify({ id, method, params, sessionId }) + "\0");
  });
}

// This runs in the page, and gives these parts of a PNG. A color is a number such as 0xffffff.
async function cutOut(png, boxes) {
  const bytes = Uint8Array.from(atob(png), (letter) => letter.charCodeAt(0));
  const picture = await createImageBitmap(new Blob([bytes]));
  const { width, height } = picture;
  const context = new OffscreenCanvas(width, height).getContext("2d");
  context.drawImage(picture, 0, 0);
  const colors = new DataView(context.getImageData(0, 0, width, height).data.buffer);
  const range = (from, to) => Array.from({ length: to - from }, (_, i) => from + i);
  return boxes.map(([left, top, right, bottom]) => range(top, bottom).map((y) =>
    range(left, right).map((x) => colors.getUint32(4 * (y * width + x)) >>> 8)));
}

function pageFor(send, address) {
  async function run(code, ...values) {
    const expression = `(${code})(...${JSON.stringify(values)})`;
    const answer = await send("Runtime.evaluate", { expression, awaitPromise: true, returnByValue: true });
    if (answer.exceptionDetails) throw new Error(answer.exceptionDetails.exception.description);
    return answer.result.value;
  }

  async function waitFor(selector) {
    // There's nowhere to run the question while one page gives way to the next.
    while (!await run((it) => !!document.querySelector(it), selector).catch(() => false)) await sleep(50);
  }

  async function load() {
    await run(() => document.querySelector("main")?.setAttribute("data-old", ""));
    await send("Page.navigate", { url: address });
    await waitFor("main:not([data-old])");
  }

  return {
    waitFor,

    // The theme is "dark" or "light".
    async forceColors(theme, width, height) {
      const media = { "forced-colors": "active", "prefers-color-scheme": theme, "prefers-reduced-motion": "reduce" };
      const features = Object.entries(media).map(([name, value]) => ({ name, value }));
      await send("Emulation.setEmulatedMedia", { features });
      await send("Emulation.setDeviceMetricsOverride", { width, height, deviceScaleFactor: 1, mobile: false });
    },

    async open(save) {
      await load();
      await run((text) => localStorage.setItem("progress", text), JSON.stringify(save));
      await load();
    },

    async click(selector) {
      await waitFor(selector);
      await run((it) => document.querySelector(it).click(), selector);
    },

    // The pixels of each element that matches, as rows of colors.
    async pictures(selector) {
      await waitFor(selector);
      const boxes = await run((it) => [...document.querySelectorAll(it)].map((element) => {
        const { left, top, right, bottom } = element.getBoundingClientRect();
        return [left, top, right, bottom].map(Math.round);
      }), selector);
      return run(cutOut, (await send("Page.captureScreenshot")).data, boxes);
    },
  };
}

export async function withPage(use) {
  const server = await serve(process.env.SITE);
  const profile = await mkdtemp(join(tmpdir(), "chromium-"));

  // Chromium won't run as root in its sandbox, and it only ever opens this site.
  const flags = ["--headless", "--no-sandbox", "--remote-debugging-pipe", `--user-data-dir=${profile}`];
  const program = process.env.CHROME_PATH ?? process.env.CHROME ?? "chromium";
  const chromium = spawn(program, flags, { stdio: ["ignore", "ignore", "ignore", "pipe", "pipe"] });
  const send = connect(chromium);
  setTimeout(() => { throw new Error("the page took too long"); }, 240_000).unref();
  try {
    const { targetId } = await send("Target.createTarget", { url: "about:blank" });
    const { sessionId } = await send("Target.attachToTarget", { targetId, flatten: true });
    const address = `http://127.0.0.1:${server.address().port}/`;
    await use(pageFor((method, params) => send(method, params, sessionId), address));
  } finally {
    send("Browser.close");
    await once(chromium, "exit");
    server.close();
    await rm(profile, { recursive: true, force: true, maxRetries: 5 });
  }
}
