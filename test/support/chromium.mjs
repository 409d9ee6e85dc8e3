// Opens the built site in Chromium, for what a page test can't set up.
import { spawn } from "node:child_process";
import { once } from "node:events";
import { mkdtempSync, readFile, rmSync } from "node:fs";
import { createServer } from "node:http";
import { tmpdir } from "node:os";
import { join } from "node:path";
import { setTimeout as sleep } from "node:timers/promises";

export async function withPage(steps) {
  const server = createServer((request, response) => {
    const path = request.url === "/" ? "index.html" : request.url;
    readFile(join(process.env.SITE, path), (error, body) => {
      const type = path.endsWith(".js") ? "text/javascript" : "text/html";
      response.writeHead(error ? 404 : 200, { "content-type": type }).end(body);
    });
  });
  await once(server.listen(0, "127.0.0.1"), "listening");

  // Chromium's sandbox won't start for root, and it's shown only our own page.
  const profile = mkdtempSync(join(tmpdir(), "standup-"));
  const chromium = spawn(
    process.env.CHROME_PATH ?? process.env.CHROME ?? "chromium",
    ["--headless", "--no-sandbox", "--remote-debugging-pipe", `--user-data-dir=${profile}`],
    { stdio: ["ignore", "ignore", "ignore", "pipe", "pipe"], timeout: 300_000 },
  );
  const closed = once(chromium, "close");
  const call = connect(chromium, closed);
  try {
    const { targetId } = await call("Target.createTarget", { url: "about:blank" });
    const { sessionId } = await call("Target.attachToTarget", { targetId, flatten: true });
    const send = (method, params) => call(method, params, sessionId);
    await steps(pageAt(`http://127.0.0.1:${server.address().port}/`, send));
  } finally {
    call("Browser.close").catch(() => {});
    await closed;
    server.close();
    rmSync(profile, { recursive: true, force: true, maxRetries: 10 });
  }
}

// The DevTools protocol, whose messages each end with a zero byte.
function connect(chromium, closed) {
  const waiting = new Map();
  let lastId = 0, unread = "";
  chromium.stdio[4].setEncoding("utf8").on("data", (text) => {
    const messages = (unread + text).split("\0");
    unread = messages.pop();
    for (const message of messages.map((json) => JSON.parse(json))) waiting.get(message.id)?.(message);
  });

  const gone = closed.then(() => ({ error: { message: "Chromium has closed" } }));
  return async (method, params = {}, sessionId) => {
    const id = ++lastId;
    chromium.stdio[3].write(JSON.stringify({ id, method, params, sessionId }) + "\0");
    const { result, error } = await Promise.race([new Promise((got) => waiting.set(id, got)), gone]);
    if (error) throw new Error(`${method}: ${error.message}`);
    return result;
  };
}

function pageAt(url, send) {
  // Runs a function in the page.
  async function run(code, ...args) {
    const expression = `(${code})(...${JSON.stringify(args)})`;
    const { result, exceptionDetails } =
      await send("Runtime.evaluate", { expression, awaitPromise: true, returnByValue: true });
    if (exceptionDetails) throw new Error(exceptionDetails.exception.description);
    return result.value;
  }

  async function waitFor(selector) {
    for (let tries = 0; tries < 600; tries++) {
      if (await run((it) => document.querySelector(it) !== null, selector).catch(() => false)) return;
      await sleep(50);
    }
    throw new Error(`nothing matches ${selector}`);
  }

  async function open() {
    await send("Page.navigate", { url });
    await waitFor(".page");
  }

  async function click(selector) {
    await waitFor(selector);
    const middle = await run((it) => {
      for (const animation of document.getAnimations()) animation.finish();
      const { x, y, width, height } = document.querySelector(it).getBoundingClientRect();
      return { x: x + width / 2, y: y + height / 2 };
    }, selector);
    for (const type of ["mouseMoved", "mousePressed", "mouseReleased"]) {
      await send("Input.dispatchMouseEvent", { type, ...middle, button: "left", clickCount: 1 });
    }
  }

  return { send, run, open, click, waitFor };
}
