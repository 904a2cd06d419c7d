#!/usr/bin/env node
// Has the largest class play the largest set on the built server, with every pair at once. After each
// round the teacher checks one pupil, and after a restart her totals have to be right. Then one pupil
// resets their password, and all are released and deleted.
// ROUNDS=500 plays a few years' worth, and prints the timings.
import assert from "node:assert/strict";
import { spawn } from "node:child_process";
import { once } from "node:events";
import { setTimeout as sleep } from "node:timers/promises";

const { PROGRAM, URL: url } = process.env;
const rounds = Number(process.env.ROUNDS ?? 5);
const [email, otherEmail, password] = ["admin@example.com", "head@example.com", "purple-cat-box"];

async function startServer(adminEmail) {
  const env = { ...process.env, ADMIN_EMAIL: adminEmail, ADMIN_PASSWORD: password };
  const server = spawn(PROGRAM, { env, stdio: "ignore" });
  process.on("exit", () => server.kill());
  for (let tries = 0; tries < 300; tries++) {
    if (await fetch(`${url}/healthz`).then((reply) => reply.ok, () => false)) return server;
    await sleep(100);
  }
  throw new Error("The server didn't start.");
}

// Returns a function that calls an export as one person, whose cookie it keeps.
function person() {
  let cookie = "";
  return async (name, args = {}) => {
    const headers = { cookie, "content-type": "application/json", "idempotency-key": crypto.randomUUID() };
    const reply = await fetch(`${url}/_calls/${name}`, { method: "POST", headers, body: JSON.stringify(args) });
    cookie = reply.headers.getSetCookie()[0]?.split(";")[0] ?? cookie;
    const body = await reply.text();
    assert.ok(reply.ok, `${name}: ${reply.status} ${body}`);
    return body ? JSON.parse(body) : null;
  };
}

// The first turn of each pair lands, and the second doesn't.
async function playPair(first, second) {
  for (const [signer, watcher] of [[first, second], [second, first]]) {
    const { turn_id } = (await signer("playing/now")).step.signing;
    await signer("playing/draw", { turn_id });
    const { id } = (await signer("playing/now")).step.signing.secret;
    await watcher("playing/answer", { turn_id, message_id: signer === first ? id : (id + 1) % 8 });
  }
}

// Checks the pupil's signing, and three turns land.
async function playCheck(teacher, pupil, args) {
  const check_id = await teacher("checks/start", { ...args, part: "signer" });
  let lastId;
  for (let number = 1; number <= 5; number++) {
    await pupil("checks/draw", { check_id, number });
    const { id } = (await pupil("playing/now")).step.signing.secret;
    assert.notEqual(id, lastId);
    lastId = id;
    await teacher("checks/answer", { check_id, number, message_id: number <= 3 ? id : (id + 1) % 8 });
  }
}

async function timed(caller, name, args) {
  const start = performance.now();
  const result = await caller(name, args);
  console.log(`${name}: ${Math.round(performance.now() - start)} ms`);
  return result;
}

const server = await startServer(email);
const teacher = person();
await teacher("account/sign_in", { login: email, password });
const class_id = await teacher("classes/add", { name: "Everyone" });
const { code } = await teacher("classes/one", { class_id });

const picture = Array.from({ length: 10 }, (_, i) => ({ thing: "cat", x: i * 40, y: 200 }));
const messages = Array.from({ length: 8 }, (_, id) => ({ id, words: `${id}`.repeat(120), picture }));
const set_id = await teacher("sets/add", { content: { title: "Largest", messages } });

const pupils = new Map();
for (let number = 1; number <= 60; number++) {
  const [pupil, name] = [person(), `pupil${number}`];
  await pupil("joining/sign_up", { code, name, username: name, password });
  pupils.set(name, pupil);
}

for (let round = 1; round <= rounds; round++) {
  const plan = await teacher("rounds/plan", { class_id });
  const byId = new Map(plan.pupils.map(({ id, name }) => [id, pupils.get(name)]));
  await teacher("rounds/start", { class_id, round, set_id, groups: plan.suggested });
  await Promise.all(plan.suggested.map(([a, b]) => playPair(byId.get(a), byId.get(b))));
  const pupil_id = plan.pupils[(round - 1) % 60].id;
  await playCheck(teacher, byId.get(pupil_id), { class_id, pupil_id, set_id });
}

server.kill("SIGKILL");
await once(server, "exit");
await startServer(otherEmail);

const scores = await timed(teacher, "class_results/by_pupil", { class_id });
assert.equal(scores.length, 60);
assert.ok(scores.every(({ signing, watching }) => signing.played === rounds && watching.played === rounds));
assert.equal(scores.reduce((sum, { signing }) => sum + signing.landed, 0), 30 * rounds);
assert.equal(scores.filter((it) => it.signing_findings.latest_landed === 3).length, Math.min(rounds, 60));

const { checks } = await timed(teacher, "reports/of_pupil", { class_id, pupil_id: scores[0].id });
assert.equal(checks.length, Math.ceil(rounds / 60));

const { mix_ups } = await timed(teacher, "class_results/by_message", { class_id, set_id });
assert.equal(mix_ups.reduce((sum, { times }) => sum + times, 0), 30 * rounds);

await timed(teacher, "rounds/plan", { class_id });
await timed(pupils.get("pupil1"), "playing/now");
await timed(pupils.get("pupil1"), "reports/own");

const reset = { username: scores[0].name, password: "green-frog-hat" };
reset.code = await timed(teacher, "pupils/make_reset_code", { id: scores[0].id });
await timed(person(), "reset/use_code", reset);
await person()("account/sign_in", { login: reset.username, password: reset.password });

const check_id = await timed(teacher, "checks/start", { class_id, pupil_id: scores[1].id, part: "watcher", set_id });
await timed(teacher, "checks/draw", { check_id, number: 1 });
await timed(teacher, "checks/now", { check_id });
assert.equal((await timed(teacher, "checks/open")).length, 1);

const { suggested } = await teacher("rounds/plan", { class_id });
await teacher("rounds/start", { class_id, round: rounds + 1, set_id, groups: suggested });
const admin = person();
await admin("account/sign_in", { login: otherEmail, password });
const { id } = (await admin("people/list")).find((listed) => listed.email === email);
await admin("people/set_disabled", { id, is_disabled: true });
await timed(admin, "people/release_pupils", { id });
const classless = await timed(admin, "classless/list");
assert.equal(classless.length, 60);
await Promise.all(classless.map(({ id }) => admin("classless/delete", { id })));

await admin("people/set_disabled", { id, is_disabled: false });
await teacher("account/sign_in", { login: email, password });
assert.equal((await teacher("board/latest", { class_id })).is_open, false);
assert.deepEqual(await teacher("checks/open"), []);
const counts = (list) => list.map(({ who, ...rest }) => rest);
assert.deepEqual(counts((await teacher("class_results/by_message", { class_id, set_id })).mix_ups), counts(mix_ups));

await timed(teacher, "classes/delete", { seen: await teacher("classes/one", { class_id }) });
process.exit(0);
