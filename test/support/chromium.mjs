// Drives Chromium, for a script that has to measure what a scene can't.
import assert from "node:assert/strict";
import { spawn } from "node:child_process";
import { once } from "node:events";
import { setTimeout as sleep } from "node:timers/promises";
import { eventually } from "./server.mjs";

class Tab {
  constructor(send) {
    this.send = send;
  }

  // Runs a function in the page, and gives its result.
  async run(code, ...args) {
    const expression = `(${code})(...${JSON.stringify(args)})`;
    const ran = await this.send("Runtime.evaluate", { expression, returnByValue: true, awaitPromise: true });
    assert.ok(!ran.exceptionDetails, ran.exceptionDetails?.exception?.description);
    return ran.result.value;
  }

  has(selector) {
    return this.run((it) => document.querySelector(it) !== null, selector);
  }

  // The server draws a screen first, and a press does nothing until the page's script takes over.
  pressUntil(control, shown) {
    return eventually(async () => {
      if (await this.has(shown)) return true;
      await this.run((it) => document.querySelector(it)?.click(), control);
      await sleep(200);
    });
  }

  async resize(width) {
    await this.send("Emulation.setDeviceMetricsOverride", { width, height: 900, deviceScaleFactor: 1, mobile: false });
    await this.run(() => new Promise((drawn) => requestAnimationFrame(() => setTimeout(drawn))));
  }
}

// `script` is given `inTab`, below.
export async function withChromium(script) {
  const program = process.env.CHROME_PATH ?? process.env.CHROME ?? "chromium";
  const flags = ["--headless", "--no-sandbox", "--remote-debugging-pipe", "--user-data-dir=profile", "--force-prefers-reduced-motion"];
  const browser = spawn(program, flags, { stdio: ["ignore", "ignore", "ignore", "pipe", "pipe"], timeout: 300_000 });
  await once(browser, "spawn");
  const ended = once(browser, "exit");

  // Each message is JSON, and ends with a zero byte.
  const waiting = new Map();
  let unread = "";
  browser.stdio[4].setEncoding("utf8").on("data", (text) => {
    const messages = (unread + text).split("\0");
    unread = messages.pop();
    for (const message of messages.map(JSON.parse)) waiting.get(message.id)?.(message);
  });

  async function send(method, params, sessionId) {
    const id = waiting.size + 1;
    browser.stdio[3].write(`${JSON.stringify({ id, method, params, sessionId })}\0`);
    const reply = await new Promise((answered) => waiting.set(id, answered));
    assert.ok(!reply.error, `${method}: ${reply.error?.message}`);
    return reply.result;
  }

  // Opens the address with the client's cookies, and closes it once `look` has finished.
  async function inTab(client, address, look) {
    const { browserContextId } = await send("Target.createBrowserContext");
    const cookies = client.cookie.split("; ").map((it) => it.split("=")).map(([name, value]) => ({ name, value, url: process.env.URL }));
    await send("Storage.setCookies", { browserContextId, cookies });
    const { targetId } = await send("Target.createTarget", { browserContextId, url: "about:blank" });
    const { sessionId } = await send("Target.attachToTarget", { targetId, flatten: true });
    const tab = new Tab((method, params) => send(method, params, sessionId));
    await tab.send("Page.navigate", { url: process.env.URL + address });
    await eventually(() => tab.has("h1"));
    await look(tab);
    await send("Target.disposeBrowserContext", { browserContextId });
  }

  try {
    await script(inTab);
  } finally {
    browser.kill();
    await ended;
  }
}
