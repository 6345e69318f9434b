// Serves the built page, and drives it in Chromium.
import assert from "node:assert/strict";
import { spawn } from "node:child_process";
import fs from "node:fs";
import http from "node:http";
import os from "node:os";
import path from "node:path";
import { setTimeout as sleep } from "node:timers/promises";

const chromium = process.env.CHROME_PATH ?? process.env.PATH.split(path.delimiter)
  .map((folder) => path.join(folder, "chromium")).find(fs.existsSync);
if (!chromium) {
  fs.writeFileSync(process.env.SKIP_FILE, "It needs Chromium.");
  process.exit();
}

// Gives `script` a browser with a new profile, and tidies up afterwards.
export async function withBrowser(script) {
  const browser = new Browser();
  const deadline = setTimeout(() => { browser.kill(); assert.fail("it took over ten minutes"); }, 600000);
  await new Promise((done) => browser.server.listen(0, "127.0.0.1", done));
  browser.start();
  try {
    await script(browser);
  } finally {
    await browser.kill();
    clearTimeout(deadline);
    browser.server.closeAllConnections();
    browser.server.close();
    // Chromium's helpers may still be writing there, which is no fault of the page's.
    await fs.promises.rm(browser.folder, { recursive: true, maxRetries: 10 }).catch(console.warn);
  }
}

const types = { ".html": "text/html", ".js": "text/javascript", ".css": "text/css" };

class Browser {
  folder = fs.mkdtempSync(path.join(os.tmpdir(), "translation-"));
  server = http.createServer((request, response) => {
    if (request.url === "/freeze") return this.onFreeze(() => response.end());
    const file = path.join(process.env.SITE, request.url === "/" ? "index.html" : request.url);
    if (!fs.existsSync(file)) return response.writeHead(404).end();
    response.writeHead(200, { "content-type": types[path.extname(file)] ?? "" }).end(fs.readFileSync(file));
  });

  get origin() { return `http://127.0.0.1:${this.server.address().port}`; }

  start() {
    const flags = ["--headless", "--remote-debugging-pipe", `--user-data-dir=${this.folder}/profile`];
    // Chromium's own sandbox doesn't start for root.
    if (process.getuid() === 0) flags.push("--no-sandbox");
    this.child = spawn(chromium, flags, { detached: true, stdio: ["ignore", "ignore", "ignore", "pipe", "pipe"] });
    this.exited = new Promise((done) => this.child.on("exit", done));
    const waiting = new Map(), [, , , requests, replies] = this.child.stdio;
    let unread = "", sent = 0;
    for (const pipe of [requests, replies]) pipe.on("error", () => {});
    replies.setEncoding("utf8").on("data", (chunk) => {
      const messages = (unread + chunk).split("\0");
      unread = messages.pop();
      for (const message of messages.map((it) => JSON.parse(it))) waiting.get(message.id)?.(message.result);
    });
    this.send = (method, params = {}, sessionId) => new Promise((done) => {
      waiting.set(++sent, done);
      requests.write(JSON.stringify({ id: sent, method, params, sessionId }) + "\0");
    });
  }

  // Ends this browser and its helpers at once, as a crash would.
  async kill() {
    process.kill(-this.child.pid, "SIGKILL");
    await this.exited;
  }

  async quit() {
    this.send("Browser.close");
    await this.exited;
  }

  // Resolves when a page next runs `freeze`, with a function that lets it go on.
  nextFreeze() { return new Promise((done) => (this.onFreeze = done)); }

  // After `kill` or `quit`, starts again with the same profile.
  reopen() {
    this.start();
    return this.openWindow();
  }

  async openWindow() {
    const { targetId } = await this.send("Target.createTarget", { url: this.origin, newWindow: true });
    const { sessionId } = await this.send("Target.attachToTarget", { targetId, flatten: true });
    const page = new Page(this, sessionId);
    await page.waitFor(".total, .alert");
    return page;
  }
}

// Code that keeps its page as busy as a large release would, for just as long as the script wants.
export const freeze = `{ const it = new XMLHttpRequest(); it.open("GET", "/freeze", false); it.send(); }`;

// Code that finds a button by its label.
export const button = (label) => `[...document.querySelectorAll("button")]
  .find((it) => (it.ariaLabel ?? it.textContent) === ${JSON.stringify(label)})`;

class Page {
  constructor(browser, sessionId) {
    this.browser = browser;
    this.send = (method, params) => browser.send(method, params, sessionId);
  }

  async evaluate(expression) {
    const reply = await this.send("Runtime.evaluate", { expression, awaitPromise: true, returnByValue: true });
    assert.equal(reply?.exceptionDetails?.exception.description, undefined, expression);
    return reply?.result.value;
  }

  async texts(selector) {
    return await this.evaluate(`[...document.querySelectorAll(${JSON.stringify(selector)})].map((it) => it.textContent)`) ?? [];
  }

  async text(selector) { return (await this.texts(selector))[0]; }

  click(label) { return this.evaluate(`${button(label)}.click()`); }

  // The middle of a button, in the window.
  spotOf(label) {
    return this.evaluate(`{ const it = ${button(label)}.getBoundingClientRect(); ({ x: it.x + it.width / 2, y: it.y + it.height / 2 }) }`);
  }

  // These are a real mouse's and keyboard's events, which wait their turn if the page is busy.
  mouse(type, spot) { return this.send("Input.dispatchMouseEvent", { type, ...spot, button: "left", clickCount: 1 }); }

  pressAt(spot) { return Promise.all([this.mouse("mousePressed", spot), this.mouse("mouseReleased", spot)]); }

  pressKey(key, windowsVirtualKeyCode, text) {
    return Promise.all(["keyDown", "keyUp"].map((type) => this.send("Input.dispatchKeyEvent", { type, key, windowsVirtualKeyCode, text })));
  }

  // Makes the window tall enough to show the whole page.
  showAll() {
    return this.send("Emulation.setDeviceMetricsOverride", { width: 1400, height: 3200, deviceScaleFactor: 1, mobile: false });
  }

  // Waits until the page has drawn something that matches.
  async waitFor(selector) {
    for (const end = Date.now() + 120000; (await this.text(selector)) === undefined; await sleep(10)) {
      if (Date.now() > end) assert.fail(`nothing matches ${selector}: ${await this.text("body")}`);
    }
    await this.evaluate("new Promise((done) => requestAnimationFrame(() => setTimeout(done)))");
  }

  async reload() {
    await this.evaluate(`document.body.classList.add("leaving")`);
    await this.send("Page.reload");
    await this.waitFor("body:not(.leaving) :is(.total, .alert)");
  }

  // Opens the dialog, and gives it both files.
  async chooseFiles({ next, last, name = "next.csv" }, { isCorrection = false } = {}) {
    await this.click("Load our manuals");
    await this.waitFor(".loader");
    const folder = fs.mkdtempSync(path.join(this.browser.folder, "files-"));
    for (const [side, file, text] of [["next", name, next], ["last", "last.csv", last]]) {
      fs.writeFileSync(path.join(folder, file), text);
      const { result } = await this.send("Runtime.evaluate", { expression: `document.querySelector("#file-${side} input")` });
      await this.send("DOM.setFileInputFiles", { objectId: result.objectId, files: [path.join(folder, file)] });
    }
    if (isCorrection) await this.evaluate(`document.querySelector(".loader [type=checkbox]").click()`);
    await this.waitFor(".loader .primary:enabled");
  }

  // Waits until a load has ended, been refused or asked something.
  waitForLoad() { return this.waitFor("body:not(:has(.loader)) .total, .loader .alert, dialog.confirm"); }

  async discardIfAsked() {
    if (await this.text("dialog.confirm")) await this.click("Discard");
  }

  // Loads the files, and presses Discard if the page asks. It fails at a question with no such button,
  // which is one that's only about new wording.
  async load(files, options) {
    await this.chooseFiles(files, options);
    await this.click("Load");
    await this.waitForLoad();
    await this.discardIfAsked();
    await this.waitFor("body:not(:has(.loader)) .total, .loader .alert");
  }

  // Waits until the page has had nothing in hand but a question, and nothing new to show, for a while.
  async settle(quiet = 300) {
    for (let before, since; !(Date.now() - since > quiet); await sleep(30)) {
      await this.waitFor("body:not(:has(.spinner, .chooser :disabled)), dialog.confirm");
      const now = await this.text("body");
      if (now !== before) [before, since] = [now, Date.now()];
    }
  }

  async mark(...manuals) {
    for (const manual of manuals) {
      await this.click(`Mark ${manual} translated`);
      await this.settle(50);
    }
  }

  // This takes `exampleRelease` from 237 left to 169.
  async markArmInGerman() {
    await this.click("German");
    await this.mark("Arm");
    await this.click("Clear selection");
  }

  // The work that's left, each manual's marks, and any warning.
  async summary() { return (await this.texts(".total strong, .marks, .alert")).join("; "); }

  // The release's name, and the manuals that have a mark.
  async shown() {
    return { name: (await this.text("hgroup p")).split(" · ")[1], finished: await this.texts(".marks b") };
  }
}
