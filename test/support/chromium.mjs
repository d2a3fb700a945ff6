// Drives a real Chromium over DevTools, for what a page test can't do to the browser.
import { spawn } from "node:child_process";
import { once } from "node:events";
import { mkdtempSync, readFileSync, rmSync } from "node:fs";
import { createServer } from "node:http";
import { tmpdir } from "node:os";
import { extname, join } from "node:path";
import { setTimeout as sleep } from "node:timers/promises";

const types = { ".html": "text/html", ".js": "text/javascript", ".css": "text/css" };

// Serves the built site, and gives its address.
export async function serveSite() {
  const server = createServer((request, response) => {
    const path = request.url === "/" ? "index.html" : request.url;
    try {
      const body = readFileSync(join(process.env.SITE, path));
      response.writeHead(200, { "content-type": types[extname(path)] ?? "text/plain" }).end(body);
    } catch {
      response.writeHead(404).end();
    }
  });
  await once(server.listen(0, "127.0.0.1").unref(), "listening");
  return `http://127.0.0.1:${server.address().port}/`;
}

// Fails if the condition isn't true within ten seconds.
export async function until(what, condition) {
  const end = Date.now() + 10_000;
  while (!(await condition())) {
    if (Date.now() > end) throw new Error(`After 10 seconds, it isn't so that ${what}.`);
    await sleep(100);
  }
}

// Calls `steps` with a blank tab of a new browser.
export async function withTab(flags, steps) {
  const profile = mkdtempSync(join(tmpdir(), "painted-smile-"));
  const browser = spawn(
    process.env.CHROME_PATH ?? "chromium",
    [
      "--headless",
      "--remote-debugging-pipe",
      "--window-size=1280,900",
      `--user-data-dir=${profile}`,
      // Chromium won't start its sandbox for root.
      ...(process.getuid() === 0 ? ["--no-sandbox"] : []),
      ...flags,
    ],
    { stdio: ["ignore", "ignore", "pipe", "pipe", "pipe"] },
  );

  // Its helpers write to the profile too, and its log stays open until the last of them has gone.
  browser.stderr.resume();
  const exited = once(browser, "close");
  const sendToBrowser = connect(browser);
  try {
    await steps(await openTab(sendToBrowser));
  } finally {
    sendToBrowser("Browser.close");
    await exited;
    rmSync(profile, { recursive: true, force: true, maxRetries: 10 });
  }
}

function connect(browser) {
  const replies = [];
  let unread = "";
  browser.stdio[4].setEncoding("utf8").on("data", text => {
    const messages = (unread + text).split("\0");
    unread = messages.pop();
    for (const message of messages.map(it => JSON.parse(it))) replies[message.id]?.(message);
  });

  return async (method, params = {}, sessionId) => {
    const { result, error } = await new Promise(resolve => {
      const id = replies.push(resolve) - 1;
      browser.stdio[3].write(`${JSON.stringify({ id, method, params, sessionId })}\0`);
    });
    if (error) throw new Error(`${method}: ${error.message}`);
    return result;
  };
}

async function openTab(sendToBrowser) {
  const { targetId } = await sendToBrowser("Target.createTarget", { url: "about:blank" });
  const { sessionId } = await sendToBrowser("Target.attachToTarget", { targetId, flatten: true });
  const send = (method, params) => sendToBrowser(method, params, sessionId);
  await send("Page.enable");

  // Runs a function in the page.
  async function run(code, ...values) {
    const { result, exceptionDetails } = await send("Runtime.evaluate", {
      expression: `(${code})(...${JSON.stringify(values)})`,
      awaitPromise: true,
      returnByValue: true,
    });
    if (exceptionDetails) throw new Error(result.description);
    return result.value;
  }

  // The place at a share of the width and height of the first match that has this text.
  async function placeIn(selector, text, across, down) {
    const box = await run((selector, text) => {
      const matches = [...document.querySelectorAll(selector)];
      const target = matches.find(it => it.textContent.includes(text));
      target.scrollIntoView({ block: "nearest" });
      return target.getBoundingClientRect().toJSON();
    }, selector, text);
    return { x: box.x + across * box.width, y: box.y + down * box.height };
  }

  async function pressAndRelease(place, pointerType) {
    const press = { ...place, pointerType, button: "left", clickCount: 1 };
    for (const type of ["mousePressed", "mouseReleased"]) {
      await send("Input.dispatchMouseEvent", { type, ...press });
    }

    await run(() => new Promise(requestAnimationFrame));
  }

  async function click(selector, text = "", across = 0.5, down = 0.5) {
    const place = await placeIn(selector, text, across, down);
    await send("Input.dispatchMouseEvent", { type: "mouseMoved", ...place });
    await pressAndRelease(place, "mouse");
  }

  // The pen comes down without hovering first.
  async function tapWithPen(selector, across, down) {
    await pressAndRelease(await placeIn(selector, "", across, down), "pen");
  }

  return { send, sendToBrowser, run, click, tapWithPen };
}
