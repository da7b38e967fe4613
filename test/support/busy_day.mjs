import assert from "node:assert/strict";
import { spawn } from "node:child_process";
import { once } from "node:events";
import { mkdtempSync, rmSync } from "node:fs";
import { createServer } from "node:net";
import { tmpdir } from "node:os";
import { join } from "node:path";
import { setTimeout as sleep } from "node:timers/promises";

async function freePort() {
  const probe = createServer().listen(0, "127.0.0.1");
  await once(probe, "listening");
  const { port } = probe.address();
  await once(probe.close(), "close");
  return port;
}

const port = await freePort();
const site = `http://127.0.0.1:${port}`;
const folder = mkdtempSync(join(tmpdir(), "busy-day-"));
const admin = { email: "admin@example.com", password: "a-long-test-password" };
const startedAt = Date.now();
let cookie = "";

async function call(name, args = {}) {
  const headers = { "content-type": "application/json", origin: site, cookie };
  const reply = await fetch(`${site}/_calls/${name}`, { method: "POST", headers, body: JSON.stringify(args) });
  const text = await reply.text();
  assert.ok(reply.ok, `${name}: ${text}`);
  cookie ||= reply.headers.getSetCookie().map((line) => line.split(";")[0]).join("; ");
  return text && JSON.parse(text);
}

async function untilServing() {
  for (let tries = 0; tries < 300; tries++) {
    if (await fetch(`${site}/healthz`).then((reply) => reply.ok, () => false)) return;
    await sleep(100);
  }
  assert.fail("The server didn't start.");
}

async function planTheDay(day) {
  const hours = { opens: "06:00", closes: "15:45" };
  const stops = [];
  for (let n = 1; n <= 30; n++) {
    const store = { name: `Store ${n}`, hours, unloading: 10, phone: "", directions: "" };
    stops.push({ store_id: await call("stores/add", { store }), driving: 10, unloading: 10, hours });
  }

  await call("people/invite", { name: "Dan", email: "dan@example.com", role: "member" });
  const dan = (await call("people/list")).find((person) => person.name === "Dan");
  await call("jobs/assign", { id: dan.id, change: { was: dan.job, now: { ...dan.job, kind: "driver" } } });
  const plan = { driver_id: dan.id, day, departs: "06:00", stops };
  for (let n = 1; n <= 200; n++) await call("planning/create", { plan: { ...plan, truck: `Truck ${n}` } });
  return plan;
}

async function timed(what, name, args) {
  const began = performance.now();
  const reply = await call(name, args);
  console.log(`${what} took ${Math.round(performance.now() - began)} ms.`);
  return reply;
}

// The longest chain that one day can have, with a trip planned for every minute.
async function checkAChain(plan) {
  const ids = [];
  for (let minute = 0; minute < 1440; minute++) {
    const departs = new Date(minute * 60_000).toISOString().slice(11, 16);
    const follows = minute > 0 ? { run_id: ids.at(-1), driving: 30, reloading: 20 } : undefined;
    ids.push(await call("planning/create", { plan: { ...plan, departs, follows } }));
  }

  const sketch = { day: plan.day, departs: "00:00", stops: plan.stops };
  const { runs } = await timed("The chain's board", "board/of_day", { chosen: plan.day });
  const { later_trips } = await timed("Its first trip's preview", "planner/preview", { id: ids[0], sketch });
  const last = await timed("Its last trip", "board/one_run", { id: ids.at(-1) });

  // The first trip waits for 06:00 and ends at 15:50. Each of the others takes 600 minutes, and there are 50 between trips.
  const midnight = Date.parse(plan.day) / 60_000;
  const expected = ids.slice(1).map((_, n) => midnight + 1000 + n * 650);
  const byId = new Map(runs.map((run) => [run.id, run]));
  assert.deepEqual(ids.slice(1).map((id) => byId.get(id).departs.minute), expected);
  assert.deepEqual(later_trips.map((trip) => trip.departs.minute), expected);
  assert.equal(last.run.departs.minute, expected.at(-1));
  assert.deepEqual(runs.filter((run) => !run.has_later_trip_at_risk).map((run) => run.id), [ids.at(-1)]);

  for (const [driving, reloading] of [[0, 20], [721, 20], [30, -1], [30, 241]]) {
    const follows = { run_id: ids.at(-1), driving, reloading };
    await assert.rejects(call("planning/create", { plan: { ...plan, day: daysAhead(4), follows } }), /Enter \d to \d+ minutes/);
  }
}

// Every run calls at the first store, which now opens half an hour after the 200 are due there.
async function checkNewHours(plan) {
  const { id, store } = (await call("stores/list")).find((listed) => listed.id === plan.stops[0].store_id);
  const change = { was: store, now: { ...store, hours: { ...store.hours, opens: "06:40" } } };
  await timed("New hours on 1,640 runs", "stores/update", { id, change });

  const { runs } = await call("board/of_day", { chosen: plan.day });
  for (const run of runs) assert.deepEqual(run.stops.map((stop) => stop.missed_by), [...Array(28).fill(0), 15, 35]);
  const chain = await call("board/of_day", { chosen: daysAhead(3) });
  assert.equal(chain.runs.filter((run) => run.stops[0].opens.clock === "06:40").length, 1440);
}

const daysAhead = (days) => new Date(startedAt + days * 86_400_000).toISOString().slice(0, 10);

const settings = { PORT: port, DATA: join(folder, "data"), TZ: "UTC0", SMTP: "log", ADMIN_EMAIL: admin.email, ADMIN_PASSWORD: admin.password };
const server = spawn(process.argv[2], { env: { ...process.env, ...settings }, stdio: "ignore", timeout: 120_000 });
const stopped = once(server, "exit");
try {
  await untilServing();
  await call("account/sign_in", admin);
  const plan = await planTheDay(daysAhead(2));
  const { runs } = await timed("The board", "board/of_day", { chosen: plan.day });

  // Each stop takes 20 minutes, so the last is reached at 15:50, and is the only one missed.
  assert.equal(runs.length, 200);
  for (const run of runs) assert.deepEqual(run.stops.map((stop) => stop.missed_by), [...Array(29).fill(0), 5]);

  await checkAChain({ ...plan, truck: "Truck 1", day: daysAhead(3) });
  await checkNewHours(plan);
} finally {
  server.kill();
  await stopped;
  rmSync(folder, { recursive: true });
}
