#!/usr/bin/env node
// Has the built server mail through a relay that's slow to answer RCPT TO. A scene's relay can only
// be slow once it has the whole mail.
import assert from "node:assert/strict";
import { once } from "node:events";
import { createServer } from "node:net";
import { createInterface } from "node:readline";
import { setTimeout as sleep } from "node:timers/promises";
import { eventually, inDays, joined, print, withServer } from "./support/server.mjs";

// ## The relay

const arrived = [];

// How long to keep each of an address's next mails waiting, in milliseconds.
const delays = new Map();

const relay = createServer(async (socket) => {
  const reply = (line) => socket.write(`${line}\r\n`);
  let to, text;
  reply("220 relay");
  for await (const line of createInterface({ input: socket, crlfDelay: Infinity })) {
    if (text !== undefined && line !== ".") {
      text += line.endsWith("=") ? line.slice(0, -1) : `${line}\n`;
      continue;
    }
    if (line === "QUIT") return socket.end();
    if (line.startsWith("RCPT TO")) {
      to = line.match(/<(\w+)@/)[1];
      await sleep(delays.get(to)?.shift() ?? 0);
    }
    if (line === ".") {
      arrived.push({ to, text });
      print(text);
    }
    text = line === "DATA" ? "" : undefined;
    reply(line === "DATA" ? "354 go on" : "250 ok");
  }
}).listen(0, "127.0.0.1");
await once(relay, "listening");

const mailsTo = (name) => arrived.filter((it) => it.to === name).map((it) => it.text);

// ## A mail that's replaced while the relay is slow to take it

const days = [2, 9, 16].map(inDays);

async function postStudy(rae) {
  const about = { title: "Doors", topic: "depth", summary: "Look.", requirements: "", contact: "", place: "Lab" };
  const study_id = await rae.call("studies/post", { details: { ...about, minutes: 30, pay: 20, spoilers: [] } });
  await rae.call("sessions/add", { study_id, series: { day: days[0], time: "10:00", places: 1, weeks: 3 } });
  return study_id;
}

// Offers every open date, and gives their ids.
async function apply(volunteer, id) {
  const { terms, dates } = await volunteer.call("board/study", { id });
  const session_ids = dates.filter((it) => it.date.places_left > 0).map((it) => it.date.slot.id);
  await volunteer.call("applications/apply", { terms, seen: null, offer: { session_ids, note: "" } });
  return session_ids;
}

async function answer(rae, volunteer, study_id, verb, args) {
  const { standing } = (await volunteer.call("board/study", { id: study_id })).application;
  const began = performance.now();
  await rae.call(`applicants/${verb}`, { seen: standing, ...args });
  assert.ok(performance.now() - began < 1000, `${verb} waited for a mail`);
}

async function checkReplacedMail(rae, name, isUnbooked) {
  const [vic, wen, doors] = [await joined(`vic${name}`), await joined(`wen${name}`), await postStudy(rae)];
  const [second, ninth, sixteenth] = await apply(vic, doors);
  await answer(rae, vic, doors, "accept", { session_id: second });
  await eventually(() => mailsTo(`vic${name}`).length === 2);

  delays.set(`vic${name}`, [8000]);
  await answer(rae, vic, doors, "move", { session_id: ninth });
  await sleep(1000);
  await apply(wen, doors);
  await answer(rae, wen, doors, "accept", { session_id: second });
  await eventually(() => mailsTo(`wen${name}`).length === 2);
  assert.equal(mailsTo(`vic${name}`).length, 2, "Wen's mail waited for Vic's");

  await sleep(3000);
  if (isUnbooked) await answer(rae, vic, doors, "turn_down", { reply: "" });
  else await answer(rae, vic, doors, "move", { session_id: sixteenth });
  await eventually(() => mailsTo(`vic${name}`).length === 4);
  const [earlier, last] = mailsTo(`vic${name}`).slice(2);
  assert.match(last, isUnbooked ? /Subject: Your booking is canceled/ : new RegExp(`now on ${days[2]}`));
  assert.match(earlier, new RegExp(`now on ${days[1]}`));
}

const settings = { SMTP: `127.0.0.1:${relay.address().port}`, MAIL_FROM: "app@example.com", SITE_URL: process.env.URL };
try {
  await withServer(async (rae) => {
    await checkReplacedMail(rae, "moved", false);
    await checkReplacedMail(rae, "unbooked", true);
  }, settings);
} finally {
  relay.close();
}
