// Starts the built server for a script, and calls it as the page would.
import assert from "node:assert/strict";
import { spawn } from "node:child_process";
import { randomUUID } from "node:crypto";
import { setTimeout as sleep } from "node:timers/promises";

const password = "a-long-password";
const berlin = "CET-1CEST,M3.5.0,M10.5.0/3";
let printed = "";

// `joined` finds its code in what the server prints. A script that has a relay adds each mail here.
export const print = (text) => (printed += text);

export const inDays = (days) => new Date(Date.now() + days * 86_400_000).toISOString().slice(0, 10);

export async function eventually(attempt) {
  for (const until = Date.now() + 30_000; Date.now() < until; ) {
    const found = await attempt();
    if (found) return found;
    await sleep(20);
  }
  assert.fail(`Gave up waiting for ${attempt}. The server printed:\n${printed}`);
}

class Client {
  cookie = "";

  async post(name, args) {
    const reply = await fetch(`${process.env.URL}/_calls/${name}`, {
      method: "POST",
      headers: { "content-type": "application/json", "idempotency-key": randomUUID(), cookie: this.cookie },
      body: JSON.stringify(args),
    });
    this.cookie = reply.headers.getSetCookie().map((it) => it.split(";")[0]).join("; ") || this.cookie;
    return reply;
  }

  async call(name, args = {}) {
    const reply = await this.post(name, args);
    const text = await reply.text();
    assert.ok(reply.ok, `${name}: ${reply.status} ${text}`);
    return JSON.parse(text);
  }
}

export async function joined(name, email = `${name}@example.com`) {
  const client = new Client();
  const form = { name, email, password };
  printed = "";
  await client.post("account/join", { ...form, code: null });
  const code = await eventually(() => printed.match(/\b\w{4}-\w{4}-\w{4}\b/)?.[0]);
  await client.call("account/join", { ...form, code });
  return client;
}

// `script` is given the first admin, who is signed in.
export async function withServer(script, settings = {}) {
  const server = spawn(process.env.PROGRAM, {
    env: { ...process.env, TZ: berlin, SMTP: "log", ADMIN_EMAIL: "rae@example.com", ADMIN_PASSWORD: password, ...settings },
    timeout: 300_000,
  });
  for (const stream of [server.stdout, server.stderr]) stream.on("data", print);
  try {
    await eventually(() => fetch(`${process.env.URL}/healthz`).then((reply) => reply.ok, () => false));
    const rae = new Client();
    await rae.call("account/sign_in", { email: "rae@example.com", password });
    await script(rae);
  } finally {
    server.kill();
  }
}
