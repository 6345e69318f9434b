#!/usr/bin/env node
// Two windows change one loaded release, while one of them is too busy to hear of the other. Only a
// real browser shows this, since each of its windows has a copy of what's stored.
import assert from "node:assert/strict";
import { button, freeze, withBrowser } from "./shared/browser.mjs";
import { smallRelease } from "./shared/releases.mjs";

await withBrowser(async (browser) => {
  const [a, b] = [await browser.openWindow(), await browser.openWindow()];
  const correct = (page, name) => page.load({ ...smallRelease, name }, { isCorrection: true });

  async function startAfresh() {
    await a.load(smallRelease);
    await a.mark("M0", "M1");
    await b.settle();
  }

  // Both windows show this, before a reload and after it.
  async function expectEverywhere(expected) {
    for (const page of [a, b]) {
      await page.settle();
      assert.deepEqual(await page.shown(), expected);
      await page.reload();
      assert.deepEqual(await page.shown(), expected);
    }
  }

  // The owner's case. A's change is saved while B is busy, and then B marks M5.
  for (const [inA, name, finished] of [
    [() => a.mark("M2"), "next.csv", ["M0", "M1", "M2"]],
    [() => correct(a, "fixed.csv"), "fixed.csv", ["M0", "M1"]],
  ]) {
    await startAfresh();
    const frozen = browser.nextFreeze();
    const pressed = b.evaluate(`${freeze} ${button("Mark M5 translated")}.click()`);
    const release = await frozen;
    await inA();
    release();
    await pressed;
    await b.settle();
    const isRefused = (await b.text("body")).includes("M5 wasn't marked");
    await expectEverywhere({ name, finished: isRefused ? finished : [...finished, "M5"] });
  }
});
