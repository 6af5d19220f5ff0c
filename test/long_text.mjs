#!/usr/bin/env node
// Fills every field that people type in to its limit, and measures each line of text on every
// screen in Chromium, from 360 to 1,920 pixels wide. It finds the screens' addresses in site/src.
import assert from "node:assert/strict";
import { readFileSync, readdirSync } from "node:fs";
import { withChromium } from "./support/chromium.mjs";
import { inDays, joined, withServer } from "./support/server.mjs";

// These include the narrowest width of each layout.
const widths = [360, 390, 640, 704, 768, 769, 820, 896, 961, 1024, 1280, 1920];

const fillers = {
  "one wide word": "W",
  "a link": "https://docs.example.com/forms/d/e/1FAIpQLSdK3m9xQw7ZrT2vB8nYcH5uJ0aPeL6sG4iWoE1tXyRbNq7MfA/viewform?usp=sf_link",
  "ordinary words": "Alexandra Richardson ",
};

// ## What's wrong with a page. This runs in it.

function layoutFaults(mustShowAll) {
  const faults = new Set();
  const page = document.documentElement;
  if (page.scrollWidth > page.clientWidth) faults.add("the page scrolls sideways");

  const tag = (element) => [element.localName, ...element.classList].join(".");
  const lines = [];
  const texts = document.createTreeWalker(document.body, NodeFilter.SHOW_TEXT);
  while (texts.nextNode()) {
    const [text, parent] = [texts.currentNode, texts.currentNode.parentElement];
    if (!text.data.trim() || !parent.checkVisibility({ visibilityProperty: true })) continue;
    const range = new Range();
    range.setStart(text, 0);
    range.setEnd(text, text.data.trimEnd().length);
    const name = `“${text.data.slice(0, 12)}” in ${tag(parent)}`;
    const boxes = [...range.getClientRects()];
    for (const box of boxes) lines.push({ text, name, ...shownPart(name, parent, box) });

    // Nor may long text squeeze a label until its words break.
    const lineCount = new Set(boxes.map((box) => box.top)).size;
    const isLabel = text.length < 30 && !text.data.includes("@");
    if (isLabel && lineCount > text.data.trim().split(/\s/).length) faults.add(`${name} is squeezed`);
  }

  // A line stays in each box around it, unless it can be scrolled to, is placed by hand or ends
  // with an ellipsis. Whatever floats over the page, such as a dialog, is a layer of its own.
  function shownPart(name, parent, { left, right, top, bottom }) {
    let isFree = false;
    for (let layer = parent; ; layer = layer.parentElement) {
      const [style, box] = [getComputedStyle(layer), layer.getBoundingClientRect()];
      const isNoBox = style.display === "contents" || style.display === "inline" || layer instanceof SVGElement;
      if (isNoBox) continue;
      const isForScreenReaders = box.width <= 1 && style.overflowX !== "visible";
      if (isForScreenReaders) return {};
      const sticksOut = left < box.left - 1 || right > box.right + 1 || top < box.top - 4 || bottom > box.bottom + 4;
      isFree ||= style.overflowX === "auto" || style.overflowX === "scroll";
      const shortens = style.overflowX !== "visible" && (style.textOverflow === "ellipsis" || style.webkitLineClamp !== "none");
      if (sticksOut && !isFree && !shortens) {
        faults.add(`${name} runs out of ${tag(layer)}`);
        return { layer: page, left, right, top, bottom };
      }
      isFree ||= style.position === "absolute";
      if (style.overflowX !== "visible") {
        if (sticksOut && mustShowAll && parent.closest("main")) faults.add(`${name} is cut off`);
        [left, right] = [Math.max(left, box.left), Math.min(right, box.right)];
        [top, bottom] = [Math.max(top, box.top), Math.min(bottom, box.bottom)];
        if (left >= right || top >= bottom) return {};
      }
      if (layer === page || style.position === "fixed" || layer.matches(":modal, :popover-open")) {
        if (left < -1 || right > page.clientWidth + 1) faults.add(`${name} is off the screen`);
        return { layer, left, right, top, bottom };
      }
    }
  }

  // A font's box is a little taller than its letters, so tight lines may share a few pixels.
  for (const [i, one] of lines.entries()) {
    for (const other of lines.slice(0, i)) {
      if (!one.layer || one.layer !== other.layer || one.text === other.text) continue;
      const across = Math.min(one.right, other.right) - Math.max(one.left, other.left);
      const down = Math.min(one.bottom, other.bottom) - Math.max(one.top, other.top);
      if (across > 1 && down > 4) faults.add(`${one.name} is over ${other.name}`);
    }
  }

  return [...faults];
}

// ## A board that has every kind of line that quotes someone

async function postBoard(rae, filler, n) {
  const long = (size) => filler.repeat(size).slice(0, size);
  const person = (login) => joined(long(100), `${(login + n).padEnd(64, "w")}@${"w".repeat(63)}.example.com`);
  const [ada, vic, wen] = [await person("ada"), await person("vic"), await person("wen")];
  const { id } = (await rae.call("people/list")).find((it) => it.email.startsWith(`ada${n}`));
  await rae.call("people/set_role", { id, role: "admin" });

  const about = { title: long(80), topic: "depth", summary: long(2000), requirements: long(500), contact: long(500) };
  const details = (spoilers) => ({ ...about, place: long(120), minutes: 30, pay: 20, spoilers });
  async function post(days, spoilers = [], by = ada) {
    const id = await by.call("studies/post", { details: details(spoilers) });
    for (const day of days) await by.call("sessions/add", { study_id: id, series: { day: inDays(day), time: "10:00", places: 2, weeks: 1 } });
    for (const who of [vic, ada]) await who.call("shortlist/set", { study_id: id, is_listed: true });
    return id;
  }

  async function apply(volunteer, id, by = ada) {
    const { terms, dates } = await volunteer.call("board/study", { id });
    const session_ids = dates.filter((it) => !it.date.conflict).map((it) => it.date.slot.id);
    await volunteer.call("applications/apply", { terms, seen: null, offer: { session_ids, note: long(500) } });
    return (await by.call("applicants/list", { study_id: id })).find((it) => it.standing.status === "waiting");
  }

  async function book(volunteer, id) {
    const { standing, offered } = await apply(volunteer, id);
    await ada.call("applicants/accept", { seen: standing, session_id: offered[0].slot.id });
  }

  // Doors comes before Rooms, and Rooms before Maze, which Vic is booked for.
  const maze = await post([20, 21]);
  const rooms = await post([3, 9, 25], [maze]);
  const doors = await post([4, 10], [rooms]);
  await book(vic, maze);
  await book(wen, rooms);
  await apply(vic, rooms);

  // Two of Rae's studies are on a loop, which also fills Ada's top bar. One study has no date that
  // fits, and an admin has closed another.
  const flow = await post([12], [], rae);
  const gaze = await post([13], [flow], rae);
  await rae.call("studies/revise", { id: flow, change: { was: details([]), now: details([gaze]) } });
  await apply(vic, flow, rae);
  await post([20]);
  const closed = await post([15]);
  await ada.call("applicants/turn_down", { seen: (await apply(vic, closed)).standing, reply: long(500) });
  await rae.call("studies/close", { id: closed });
  return { ada, vic, doors, rooms, maze, gaze, closed };
}

function addresses() {
  const folder = new URL("../site/src/", import.meta.url);
  const sources = readdirSync(folder).map((name) => readFileSync(new URL(name, folder), "utf8"));
  return [...sources.join("\n").matchAll(/\) at "(\/[^"]*)"/g)].map((it) => it[1]);
}

// Each is who looks, where, and perhaps a control to press and what that brings up.
function screens({ ada, vic, doors, rooms, maze, gaze, closed }) {
  const labelled = (start) => `[aria-label^="${start}"]`;
  const everyScreen = addresses().map((address) => address.replace("{id}", rooms));
  assert.ok(everyScreen.includes(`/studies/${rooms}`));
  return [
    ...everyScreen.flatMap((address) => [[ada, address], [vic, address]]),
    ...[doors, maze, gaze, closed].map((id) => [vic, `/studies/${id}`]),
    [vic, `/studies/${rooms}`, "form .primary", "dialog[open]"],
    [vic, "/plan", labelled("Apply to"), "dialog[open]"],
    [vic, "/sessions", labelled("Withdraw from"), "dialog[open]"],
    [ada, `/lab/${rooms}/edit`, "#spoilers", "[role=option]"],
    [ada, `/lab/${rooms}?tab=dates`],
    [ada, `/lab/${rooms}?tab=participants`],
    [ada, `/lab/${rooms}?tab=participants`, labelled("Move"), "dialog .offer"],
    [ada, `/lab/${rooms}?tab=participants`, labelled("Unbook"), "dialog[open]"],
    [ada, `/lab/${rooms}`, labelled("Decline"), "dialog[open]"],
    [ada, `/lab/${rooms}`, labelled("Accept"), ".toast"],
  ];
}

// The widths at which each fault shows.
const faults = new Map();

async function measure(tab, kind, address, control, shown) {
  if (control) await tab.pressUntil(control, shown);
  for (const width of widths) {
    await tab.resize(width);
    for (const fault of await tab.run(layoutFaults, address.startsWith("/studies/"))) {
      const where = `${kind}, ${address.replace(/\w{32}/, "ID")}: ${fault}`;
      faults.set(where, new Set(faults.get(where)).add(width));
    }
  }
}

await withServer(async (rae) => {
  const boards = [];
  for (const [kind, filler] of Object.entries(fillers)) boards.push([kind, await postBoard(rae, filler, boards.length)]);
  await withChromium((inTab) => Promise.all(boards.map(async ([kind, board]) => {
    for (const [who, address, ...press] of screens(board)) await inTab(who, address, (tab) => measure(tab, kind, address, ...press));
  })));
});
for (const [fault, at] of faults) console.log(`${fault}, at ${[...at].join(" ")}`);
assert.equal(faults.size, 0);
