#!/usr/bin/env node
// Loads a release that's at every limit into the built page, in Chromium, and times a load, a pick,
// a mark, a reload and a correction. To time other shapes of release, name them:
//
//     stet build && SITE=site/tmp/site test/limits.mjs ordinary long borderline
import assert from "node:assert/strict";
import { spawn } from "node:child_process";
import fs from "node:fs";
import http from "node:http";
import os from "node:os";
import path from "node:path";

let state = 1;
const below = (n) => Math.floor(((state = (state * 48271) % 2147483647) / 2147483647) * n);
const pick = (choices) => choices[below(choices.length)];
const run = (size, next) => Array.from({ length: size }, next).join("");
const words = `the the the to of and a with before after check tighten remove fit clean replace bolt
  cable cover motor brake sensor arm base joint grease belt lens door power switch`.split(/\s+/);

function prose(size) {
  let text = pick(words);
  while (text.length < size) text += " " + (below(8) ? pick(words) : `${below(90)} mm`);
  return text.slice(0, size - 1) + ".";
}

const revised = (text) => text.slice(0, 20) + below(10) + text.slice(21);
const twice = (make) => [make(), make()];
const paragraph = prose(500);

// Each gives a sentence's next and last wordings, from which there are 150,000 characters a file.
const shapes = {
  // A third are unchanged, a third revised and a third new.
  ordinary: (at, text = prose(50)) => [text, [text, revised(text), prose(50)][at % 3]],
  // Every sentence is a close match for every other, with other numbers.
  alike: () => twice(() => `Tighten bolt ${1000 + below(9000)} of joint ${10 + below(90)} to ${10 + below(90)} Nm, then stop.`),
  long: () => twice(() => run(500, (_, at) => (below(10) ? paragraph[at] : pick("0123456789")))),
  // Nearly every pair is close to 75%, so no comparison ends early.
  borderline: () => twice(() => run(50, () => pick("12"))),
};

function write(shape, folder) {
  state = 1;
  const next = ["Manual,Id,Source"], last = ["Manual,Id,Source,A,B,C,D,E,F,G,H"];
  for (let at = 0, characters = 0; characters < 150000; at++) {
    const [now, was] = shapes[shape](at);
    const targets = Array.from({ length: 8 }, () => (below(4) ? "訳".repeat(2 * was.length) : ""));
    next.push(`Manual ${at % 12},${at},"${now}"`);
    last.push(`Manual ${at % 12},${at},"${was}",${targets}`);
    characters += now.length;
  }
  fs.writeFileSync(path.join(folder, "next.csv"), next.join("\n"));
  fs.writeFileSync(path.join(folder, "last.csv"), last.join("\n"));
}

const chromium = process.env.CHROME_PATH ?? process.env.PATH.split(path.delimiter)
  .map((folder) => path.join(folder, "chromium")).find(fs.existsSync);
if (!chromium) {
  fs.writeFileSync(process.env.SKIP_FILE, "It needs Chromium.");
  process.exit();
}

const types = { ".html": "text/html", ".js": "text/javascript", ".css": "text/css" };
const server = http.createServer((request, response) => {
  const file = path.join(process.env.SITE, request.url === "/" ? "index.html" : request.url);
  if (!fs.existsSync(file)) return response.writeHead(404).end();
  response.writeHead(200, { "content-type": types[path.extname(file)] ?? "" }).end(fs.readFileSync(file));
});
await new Promise((done) => server.listen(0, "127.0.0.1", done));

// Chromium's own sandbox doesn't start for root.
const folder = fs.mkdtempSync(path.join(os.tmpdir(), "limits-"));
const flags = ["--headless", "--remote-debugging-pipe", `--user-data-dir=${folder}/profile`];
if (process.getuid() === 0) flags.push("--no-sandbox");
const browser = spawn(chromium, flags, { stdio: ["ignore", "ignore", "ignore", "pipe", "pipe"] });
const exited = new Promise((done) => browser.on("exit", done));
const deadline = setTimeout(() => { browser.kill(); assert.fail("it took over ten minutes"); }, 600000);

const waiting = new Map();
let unread = "", sent = 0, sessionId;
browser.stdio[4].setEncoding("utf8").on("data", (chunk) => {
  const messages = (unread + chunk).split("\0");
  unread = messages.pop();
  for (const message of messages.map((it) => JSON.parse(it))) waiting.get(message.id)?.(message.result);
});
const send = (method, params = {}) => new Promise((done) => {
  waiting.set(++sent, done);
  browser.stdio[3].write(JSON.stringify({ id: sent, method, params, sessionId }) + "\0");
});
const evaluate = async (expression) =>
  (await send("Runtime.evaluate", { expression, awaitPromise: true }))?.result;
const textOf = async (selector) =>
  (await evaluate(`document.querySelector(${JSON.stringify(selector)})?.textContent`))?.value;
const click = (label) => evaluate(`[...document.querySelectorAll("button")]
  .find((it) => (it.ariaLabel ?? it.textContent) === "${label}").click()`);

// The seconds from the start of `step` until the page has drawn something that matches `selector`.
async function timed(step, selector) {
  const start = performance.now();
  await step();
  while ((await textOf(selector)) === undefined) await new Promise((done) => setTimeout(done, 10));
  await evaluate("new Promise((done) => requestAnimationFrame(() => setTimeout(done)))");
  return Math.round((performance.now() - start) / 100) / 10;
}

async function chooseFiles() {
  await timed(() => click("Load our manuals"), ".loader");
  for (const side of ["next", "last"]) {
    const { objectId } = await evaluate(`document.querySelector("#file-${side} input")`);
    await send("DOM.setFileInputFiles", { objectId, files: [path.join(folder, `${side}.csv`)] });
  }
  await timed(() => {}, ".loader .primary:enabled");
}

try {
  const url = `http://127.0.0.1:${server.address().port}/`;
  const { targetId } = await send("Target.createTarget", { url });
  ({ sessionId } = await send("Target.attachToTarget", { targetId, flatten: true }));
  for (const shape of process.argv.length > 2 ? process.argv.slice(2) : ["alike"]) {
    write(shape, folder);
    await timed(() => {}, ".total");
    await chooseFiles();
    const load = await timed(() => click("Load"), `[aria-label="Manual 11"], .loader .alert`);
    assert.equal(await textOf(".alert"), undefined);
    assert.match(await textOf(".context"), / of the 1,200,000 /);
    const pick = await timed(() => click("Manual 1"), ".pick");
    await timed(() => click("Clear selection"), ".selection .muted");
    const mark = await timed(() => click("Mark Manual 0 translated"), ".marks");
    assert.match(await textOf(".context"), / of the 1,100,000 /);
    const left = await textOf(".total strong");
    await evaluate(`document.querySelector(".marks").remove()`);
    const reload = await timed(() => send("Page.reload"), ".marks");
    assert.equal(await textOf(".total strong"), left);

    // Every sentence that ends in a full stop is reworded, so its numbers have to be read again.
    const next = path.join(folder, "next.csv");
    fs.writeFileSync(next, fs.readFileSync(next, "utf8").replace(/\."$/gm, '!"'));
    await chooseFiles();
    await evaluate(`document.querySelector(".loader [type=checkbox]").click()`);
    const done = "body:not(:has(.loader)), .alert";
    let correction = await timed(() => click("Load"), `${done}, dialog.confirm`);
    const reworded = fs.readFileSync(next, "utf8").match(/^Manual 0,.*!"$/gm);
    if (reworded) {
      assert.equal(await textOf("dialog.confirm h2"), `Count ${reworded.length} added or reworded sentences as translated?`);
      correction += await timed(() => click("Count as translated"), done);
    }
    assert.equal(await textOf("dialog"), undefined);
    assert.match(await textOf(".context"), / of the 1,100,000 /);
    console.log(shape, JSON.stringify({ left, load, pick, mark, reload, correction }));
    assert(Math.max(load, correction) < 30, `${shape}: a load took 30 s or more`);
    await timed(() => click("Back to the demo"), "dialog.confirm");
    await timed(() => click("Discard"), ".segmented");
  }
} finally {
  sessionId = undefined;
  send("Browser.close");
  await exited;
  clearTimeout(deadline);
  server.close();
  // Chromium's helpers may still be writing there, which is no fault of the page's.
  await fs.promises.rm(folder, { recursive: true, maxRetries: 10 }).catch(console.warn);
}
