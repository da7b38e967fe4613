import assert from "node:assert/strict";
import { spawn } from "node:child_process";
import { once } from "node:events";
import { mkdtempSync, rmSync } from "node:fs";
import { createServer } from "node:net";
import { tmpdir } from "node:os";
import { join } from "node:path";
import { setTimeout as sleep } from "node:timers/promises";

async function freePort() {
  const probe = createServer().listen(0, "127.0.0.1");
  await once(probe, "listening");
  const { port } = probe.address();
  await once(probe.close(), "close");
  return port;
}

const port = await freePort();
const site = `http://127.0.0.1:${port}`;
const folder = mkdtempSync(join(tmpdir(), "busy-day-"));
const admin = { email: "admin@example.com", password: "a-long-test-password" };
let cookie = "";

async function call(name, args = {}) {
  const headers = { "content-type": "application/json", origin: site, cookie };
  const reply = await fetch(`${site}/_calls/${name}`, { method: "POST", headers, body: JSON.stringify(args) });
  const text = await reply.text();
  assert.ok(reply.ok, `${name}: ${text}`);
  cookie ||= reply.headers.getSetCookie().map((line) => line.split(";")[0]).join("; ");
  return text && JSON.parse(text);
}

async function untilServing() {
  for (let tries = 0; tries < 300; tries++) {
    if (await fetch(`${site}/healthz`).then((reply) => reply.ok, () => false)) return;
    await sleep(100);
  }
  assert.fail("The server didn't start.");
}

async function planTheDay(day) {
  const hours = { opens: "06:00", closes: "15:45" };
  const stops = [];
  for (let n = 1; n <= 30; n++) {
    const store = { name: `Store ${n}`, hours, unloading: 10, phone: "", directions: "" };
    stops.push({ store_id: await call("stores/add", { store }), driving: 10, unloading: 10, hours });
  }

  await call("people/invite", { name: "Dan", email: "dan@example.com", role: "member" });
  const dan = (await call("people/list")).find((person) => person.name === "Dan");
  await call("jobs/assign", { id: dan.id, change: { was: dan.job, now: { ...dan.job, kind: "driver" } } });
  for (let n = 1; n <= 200; n++) {
    await call("planning/create", { plan: { truck: `Truck ${n}`, driver_id: dan.id, day, departs: "06:00", stops } });
  }
}

const settings = { PORT: port, DATA: join(folder, "data"), TZ: "UTC0", SMTP: "log", ADMIN_EMAIL: admin.email, ADMIN_PASSWORD: admin.password };
const server = spawn(process.argv[2], { env: { ...process.env, ...settings }, stdio: "ignore", timeout: 120_000 });
const stopped = once(server, "exit");
try {
  await untilServing();
  await call("account/sign_in", admin);
  const day = new Date(Date.now() + 2 * 86_400_000).toISOString().slice(0, 10);
  await planTheDay(day);

  const began = performance.now();
  const { runs } = await call("board/of_day", { chosen: day });
  console.log(`The board took ${Math.round(performance.now() - began)} ms.`);

  // Each stop takes 20 minutes, so the last is reached at 15:50, and is the only one missed.
  assert.equal(runs.length, 200);
  for (const run of runs) assert.deepEqual(run.stops.map((stop) => stop.missed_by), [...Array(29).fill(0), 5]);
} finally {
  server.kill();
  await stopped;
  rmSync(folder, { recursive: true });
}
