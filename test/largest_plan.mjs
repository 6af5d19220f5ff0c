#!/usr/bin/env node
// Gives a volunteer 30 studies with 24 dates offered to each, on boards of several shapes, and fails
// if the built server takes over a second to answer any screen's queries. Each board is
// tried with no times, and then with 50 entries and a rest of 30 minutes.
import assert from "node:assert/strict";
import { inDays, joined, withServer } from "./support/server.mjs";

// Study i has 24 weekly dates, which begin on this day, at this time.
const weekly = (firstDay, timeOf = () => "10:00") => (i) =>
  [0, 12 * 7].map((later) => ({ day: inDays(2 + firstDay(i) + later), time: timeOf(i), weeks: 12 }));

// Study i has 24 dates that start a minute apart, dealt out over these days.
const bunched = (daysOf) => (i) =>
  Array.from({ length: 24 }, (_, n) => ({ day: inDays(daysOf(i)[n % daysOf(i).length]), time: `10:${10 + n}`, weeks: 1 }));

// Each says whether study i is spoiled by study j, and which dates i has.
const shapes = {
  "no spoilers, and all want the same hours": [() => false, weekly(() => 0)],
  "each spoils all that come before it": [(i, j) => j > i, weekly((i) => i)],
  "the same, but their dates run out in the other order": [(i, j) => j > i, weekly((i) => 30 - i)],
  "two chains that want the same hours": [(i, j) => j === i + 2, weekly(() => 0)],
  "each spoils all the rest": [(i, j) => j !== i, weekly((i) => i)],
  "back to back, so that a rest crowds them": [() => false, weekly(() => 0, (i) => `10:${i % 2 ? 30 : "00"}`)],
  "two chains, back to back": [(i, j) => j === i + 2, weekly(() => 0, (i) => `10:${i % 2 ? 30 : "00"}`)],

  // Each of the others' dates leaves just these six, which are then tried in every order in vain.
  "six want five slots, and the rest want one": [() => false, bunched((i) => (i < 6 ? [2, 3, 4, 5, 6] : [7]))],
};

async function postBoard(rae, isSpoiledBy, datesOf) {
  const about = { topic: "depth", summary: "Look.", requirements: "", contact: "", place: "Lab" };
  const details = (i, spoilers) => ({ ...about, title: `Study ${i}`, minutes: 30, pay: 20, spoilers });
  const ids = [];
  for (let i = 0; i < 30; i++) ids.push(await rae.call("studies/post", { details: details(i, []) }));
  for (const [i, id] of ids.entries()) {
    const spoilers = ids.filter((_, j) => isSpoiledBy(i, j));
    await rae.call("studies/revise", { id, change: { was: details(i, []), now: details(i, spoilers) } });
    for (const dates of datesOf(i)) await rae.call("sessions/add", { study_id: id, series: { ...dates, places: 1 } });
  }
  return ids;
}

// Only the last few entries rule a date out, so every date is compared with them all.
async function addTimes(vic) {
  for (let n = 0; n < 46; n++) {
    await vic.call("my_times/add_hours", { weekday: 1 + (n % 7), from: `18:${10 + n}`, until: "00:00" });
  }
  for (const days of [9, 37, 65, 93]) await vic.call("my_times/add_days_away", { first: inDays(days), last: inDays(days + 2) });
  await vic.call("my_times/set_rest", { minutes: { was: 0, now: 30 } });
}

// Every screen also makes the two queries of the navigation bar.
async function checkScreen(client, query, args) {
  const began = performance.now();
  for (const name of ["account/me", "attention/counts"]) await client.call(name);
  await client.call(query, args);
  const took = Math.round(performance.now() - began);
  console.log(`  ${query}: ${took} ms`);
  assert.ok(took < 1000, `${query} took ${took} ms`);
}

async function checkScreens(rae, vic, id) {
  await checkScreen(vic, "plan/mine");
  await checkScreen(vic, "my_times/mine");
  await checkScreen(vic, "board/study", { id });
  await checkScreen(vic, "board/list");
  await checkScreen(vic, "applications/mine");
  await checkScreen(rae, "applicants/list", { study_id: id });
}

// The dates to pick from, and then the move, are each timed as a screen.
async function checkMove(rae, study_id) {
  const applicant = async () => (await rae.call("applicants/list", { study_id }))[0];
  const { standing, offered } = await applicant();
  await rae.call("applicants/accept", { seen: standing, session_id: offered[0].slot.id });
  await checkScreen(rae, "applicants/other_dates", { study_id, volunteer_id: standing.volunteer_id });
  await checkScreen(rae, "applicants/move", { seen: (await applicant()).standing, session_id: offered.at(-1).slot.id });
}

await withServer(async (rae) => {
  for (const [n, [name, shape]] of Object.entries(shapes).entries()) {
    console.log(name);
    const [vic, ids] = [await joined(`vic${n}`), await postBoard(rae, ...shape)];
    for (const id of ids) {
      const study = await vic.call("board/study", { id });
      const session_ids = study.dates.map((it) => it.date.slot.id);
      assert.equal(session_ids.length, 24);
      await vic.call("shortlist/set", { study_id: id, is_listed: true });
      await vic.call("applications/apply", { terms: study.terms, seen: null, offer: { session_ids, note: "" } });
    }

    await checkScreens(rae, vic, ids[15]);
    console.log("  with times");
    await addTimes(vic);
    await checkScreens(rae, vic, ids[15]);
    await checkMove(rae, ids[15]);
  }
});
