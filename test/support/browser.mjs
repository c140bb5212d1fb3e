// Drives Chromium against the built site, for what a page test can't do.
import assert from "node:assert/strict";
import { spawn, spawnSync } from "node:child_process";
import { once } from "node:events";
import fs from "node:fs";
import http from "node:http";
import os from "node:os";
import path from "node:path";
import { setTimeout as sleep } from "node:timers/promises";

const { SITE, SKIP_FILE, CHROME_PATH = "chromium" } = process.env;

if (spawnSync(CHROME_PATH, ["--version"]).error) {
  fs.writeFileSync(SKIP_FILE, "It needs chromium, or CHROME_PATH.");
  process.exit(0);
}

const server = http.createServer((request, response) => {
  const file = path.join(SITE, request.url === "/" ? "index.html" : path.normalize(request.url));
  if (!fs.existsSync(file)) return response.writeHead(404).end();
  response.setHeader("content-type", file.endsWith(".js") ? "text/javascript" : "text/html");
  response.end(fs.readFileSync(file));
});

// Gives a function that sends the browser a DevTools command, and waits for its result.
function connect(browser) {
  const waiting = [];
  let unread = "";
  browser.stdio[4].setEncoding("utf8").on("data", text => {
    const messages = (unread + text).split("\0");
    unread = messages.pop();
    for (const { id, result } of messages.map(it => JSON.parse(it))) waiting[id]?.(result);
  });

  return (method, params, sessionId) => new Promise((resolve, reject) => {
    const id = waiting.push(resolve) - 1;
    setTimeout(reject, 300_000, new Error(`${method} got no answer`)).unref();
    browser.stdio[3].write(`${JSON.stringify({ id, method, params, sessionId })}\0`);
  });
}

// Opens the page in a new window, and gives the means to work it.
async function openWindow(sendToBrowser) {
  const url = `http://127.0.0.1:${server.address().port}/`;
  const { targetId } = await sendToBrowser("Target.createTarget", { url, newWindow: true, width: 1300, height: 900 });
  const { sessionId } = await sendToBrowser("Target.attachToTarget", { targetId, flatten: true });
  const send = (method, params) => sendToBrowser(method, params, sessionId);

  // A field hears that it's left only in a window that has the focus.
  await send("Emulation.setFocusEmulationEnabled", { enabled: true });

  async function run(expression) {
    const { result, exceptionDetails } = await send("Runtime.evaluate", { expression, returnByValue: true });
    assert.equal(exceptionDetails, undefined);
    return result.value;
  }

  // Runs an expression until it's true, which it may not be while the page loads.
  async function until(expression) {
    for (let tries = 0; tries < 150; tries += 1) {
      if ((await send("Runtime.evaluate", { expression }))?.result.value === true) return;
      await sleep(200);
    }
    assert.fail(`This never came true: ${expression}`);
  }

  // Clicks a button once it has appeared.
  const click = label => until(`[...document.querySelectorAll("button:enabled")]
    .filter(it => it.textContent === ${JSON.stringify(label)}).map(it => it.click()).length === 1`);

  // Types over what's in a field, and leaves the cursor there.
  async function type(label, text) {
    await run(`{
      const { control } = [...document.querySelectorAll("label")].find(it => it.textContent === ${JSON.stringify(label)});
      control.focus();
      control.select();
    }`);
    await send("Input.insertText", { text });
  }

  async function pressTab() {
    for (const type of ["rawKeyDown", "keyUp"]) {
      await send("Input.dispatchKeyEvent", { type, key: "Tab", windowsVirtualKeyCode: 9 });
    }
  }

  return { send, run, until, click, type, pressTab, openAnother: () => openWindow(sendToBrowser) };
}

// Opens the page, runs `steps` on it, and kills the browser with all its processes.
export async function visitAndKill(profile, steps) {
  const browser = spawn(
    CHROME_PATH,
    ["--headless", "--no-sandbox", "--remote-debugging-pipe", `--user-data-dir=${profile}`],
    { detached: true, stdio: ["ignore", "ignore", "ignore", "pipe", "pipe"] },
  );

  try {
    await steps(await openWindow(connect(browser)));
  } finally {
    process.kill(-browser.pid, "SIGKILL");
    await once(browser, "exit");
  }
}

// Serves the site while `run` runs, and gives that a new profile for the browser.
export async function withProfile(run) {
  const profile = fs.mkdtempSync(path.join(os.tmpdir(), "edition-board-"));
  await once(server.listen(0, "127.0.0.1"), "listening");
  try {
    await run(profile);
  } finally {
    server.close();
    fs.rmSync(profile, { recursive: true, maxRetries: 5 });
  }
}
