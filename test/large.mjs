#!/usr/bin/env node
// Runs the built server with a city's worth of buildings and the largest list that it allows, and
// fails if a screen's query is wrong or takes more than a few seconds.
import assert from "node:assert/strict";
import { spawn } from "node:child_process";
import { randomUUID } from "node:crypto";
import { setTimeout as sleep } from "node:timers/promises";

const cityBuildings = 2000;
const slowestMs = 5000;
const password = "a-long-password";
const everyDay = ["monday", "tuesday", "wednesday", "thursday", "friday", "saturday", "sunday"];

let log = "";
const server = spawn(process.env.PROGRAM, {
  env: { ...process.env, ADMIN_EMAIL: "sue@example.com", ADMIN_PASSWORD: password, SMTP: "log" },
  timeout: 300_000,
});
for (const stream of [server.stdout, server.stderr]) stream.on("data", text => (log += text));

// Returns a function that calls the server's exports, and keeps its own session.
function client() {
  let cookie = "";
  return async (name, body = {}) => {
    const reply = await fetch(`${process.env.URL}/_calls/${name}`, {
      method: "POST",
      headers: { cookie, "content-type": "application/json", "idempotency-key": randomUUID() },
      body: JSON.stringify(body),
    });
    const text = await reply.text();
    assert(reply.ok, `${name}: ${reply.status} ${text}`);
    cookie = reply.headers.getSetCookie()[0]?.split(";")[0] ?? cookie;
    return text ? JSON.parse(text) : null;
  };
}

async function eventually(find) {
  for (let tries = 0; tries < 300; tries++) {
    const found = await find();
    if (found) return found;
    await sleep(100);
  }
  assert.fail(`gave up waiting. The server said:\n${log}`);
}

async function signIn() {
  const [supervisor, manager] = [client(), client()];
  await eventually(() => fetch(`${process.env.URL}/healthz`).catch(() => null));
  await supervisor("account/sign_in", { email: "sue@example.com", password });
  await supervisor("people/invite", { name: "Ann", email: "ann@example.com", role: "manager" });
  const code = await eventually(() => log.match(/\/reset#([\w.-]+)/)?.[1]);
  await manager("reset/set_password", { code, password });
  await manager("account/sign_in", { email: "ann@example.com", password });
  return [supervisor, manager];
}

async function addBuilding(manager, name, lists) {
  const building_id = await manager("buildings/add", { premises: { name, address: "1 Race Street" } });
  for (const [i, hours] of lists.entries()) {
    await manager("keyholders/add", { building_id, details: { name: `K${i}`, phone: "555-0100", hours } });
  }
  return building_id;
}

function shift(id, from, to) {
  const clock = minute => new Date(minute * 60_000).toISOString().slice(11, 16);
  return { id, days: everyDay, from: clock(from), to: clock(to) };
}

async function timed(caller, name, body) {
  const start = performance.now();
  const result = await caller(name, body);
  const ms = Math.round(performance.now() - start);
  console.log(`${name}: ${ms} ms`);
  assert(ms < slowestMs, `${name} took ${ms} ms`);
  return result;
}

const times = (count, make) => Array.from({ length: count }, (_, i) => make(i));

try {
  const [supervisor, manager] = await signIn();
  const aroundTheClock = [[shift(1, 360, 840)], [shift(1, 840, 1320)], [shift(1, 1320, 360)]];
  for (let done = 0; done < cityBuildings; done += 20) {
    await Promise.all(times(20, i => addBuilding(manager, `Building ${done + i}`, aroundTheClock)));
  }

  // Thirty people have 21 separate minutes each, so a day has 630 gaps.
  const minuteOf = (person, line) => 2 * (person * 21 + line);
  const scattered = times(30, i => times(21, j => shift(j, minuteOf(i, j), minuteOf(i, j) + 1)));
  const building_id = await addBuilding(manager, "Scattered", scattered);

  const { gaps, end } = await timed(manager, "outlook/two_weeks", { building_id });
  assert.equal(gaps.filter(it => it.gap.start >= end - 1440).length, 630);
  assert.equal((await timed(manager, "outlook/summaries")).length, cityBuildings + 1);
  await timed(supervisor, "dispatch/call_sheet", { building_id });
  const places = await timed(supervisor, "dispatch/directory");
  assert.equal(places.filter(it => it.name != "Scattered" && it.available == 1).length, cityBuildings);
  const { rows } = await timed(supervisor, "watch_list/next_day");
  assert.deepEqual(rows.filter(it => it.gaps.length).map(it => it.minutes_uncovered), [1440 - 630]);

  // Returns the gaps in the mail. A handover then ends the wait, so that she can be told again.
  const { manager_id } = rows[0];
  const tellManager = async building_id => {
    const before = log.length;
    await timed(supervisor, "notices/tell_manager", { building_id });
    const mail = await eventually(() => log.slice(before).match(/nobody could open up[^]*see to it/)?.[0]);
    await supervisor("handover/hand_over", { seen: { building_id, manager_id }, successor_id: manager_id });
    return mail.match(/- (From )?\w{3} \w{3} \d/g).length;
  };

  // A gap that's under way may begin again within the 24 hours.
  assert([630, 631].includes(await tellManager(building_id)));

  // The same list again, where everyone has 50 absences with stand-ins, and 50 extra stretches.
  // At first just 20 are away for the whole two weeks, and the other ten stand in for all of them.
  const lent = { building_id: await addBuilding(manager, "Lent", scattered) };
  const ids = (await manager("keyholders/list", lent)).map(it => it.listed.id);
  const dayAt = days => new Date((end - 14 * 1440 + days * 1440) * 60_000).toISOString().slice(0, 10);
  const goAway = (i, stand_in_id) => {
    const trip = { first_day: dayAt(-1), last_day: dayAt(20), stand_in_id };
    return manager("absences/add", { ...lent, keyholder_id: ids[i], trip });
  };
  const timeScreens = async () => {
    await timed(manager, "keyholders/list", lent);
    await timed(manager, "outlook/summaries");
    await timed(supervisor, "dispatch/call_sheet", lent);
    await timed(supervisor, "dispatch/directory");
    const tonight = (await timed(supervisor, "watch_list/next_day")).rows.find(it => it.name == "Lent");
    const chart = await timed(manager, "outlook/two_weeks", lent);
    return [tonight.minutes_uncovered, chart.gaps.filter(it => it.gap.start >= chart.end - 1440).length];
  };
  for (const keyholder_id of ids) {
    await Promise.all(times(50, j => {
      const day = dayAt(2 + (j % 11));
      const booking = { keyholder_id, start_day: day, starts_at: "23:00", end_day: day, ends_at: `23:${10 + j}` };
      return manager("extra_hours/add", { ...lent, booking });
    }));
  }
  for (let i = 0; i < 20; i++) await Promise.all(times(50, j => goAway(i, ids[20 + (j % 10)])));
  assert.deepEqual(await timeScreens(), [1440 - 630, 630]);
  assert([630, 631].includes(await tellManager(lent.building_id)));

  // Then those ten are away too, and in the end everyone stands in for everyone else.
  for (let i = 20; i < 30; i++) await Promise.all(times(50, j => goAway(i, ids[(i + 1 + (j % 29)) % 30])));
  for (const [i, { absences }] of (await manager("keyholders/list", lent)).slice(0, 20).entries()) {
    await Promise.all(absences.map(({ id, stand_in_id }, j) => {
      const change = { was: stand_in_id, now: ids[(i + 1 + (j % 29)) % 30] };
      return manager("absences/set_stand_in", { ...lent, keyholder_id: ids[i], id, change });
    }));
  }
  assert.equal((await timeScreens())[0], 1440);
  assert.equal(await tellManager(lent.building_id), 1);
  const [{ listed: seen, duties }] = await manager("keyholders/list", lent);
  await timed(manager, "keyholders/remove", { ...lent, seen, warned_of: duties.map(it => it.absence_id) });

  // All thirty share a number, and each has a flag of their own too. Their manager has left.
  const listed = (await manager("keyholders/list", { building_id })).map(it => it.listed.id);
  await supervisor("people/set_disabled", { id: manager_id, is_disabled: true });
  assert.deepEqual(await timed(supervisor, "dispatch/inactive_managers"), [manager_id]);
  const report = (keyholder_id, problem) => {
    return { building_id, seen: { keyholder_id, phone: "555-0100" }, problem, note: "" };
  };
  for (const id of listed) await supervisor("flags/raise", report(id, "other"));
  await timed(supervisor, "flags/raise", report(listed[0], "not_in_service"));
  assert.equal((await timed(supervisor, "dispatch/call_sheet", { building_id })).flagged.length, 60);
  const tonight = await timed(supervisor, "watch_list/next_day");
  assert.deepEqual(tonight.rows.filter(it => it.flagged).map(it => it.flagged), [30]);
  await eventually(() => log.match(/\/tonight/g)?.length == 31);
} finally {
  server.kill();
}
