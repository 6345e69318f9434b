#!/usr/bin/env node
// Presses the planner's buttons while the page is busy, and still shows its old rows.
import assert from "node:assert/strict";
import { setTimeout as sleep } from "node:timers/promises";
import { freeze, withBrowser } from "./shared/browser.mjs";
import { smallRelease } from "./shared/releases.mjs";

await withBrowser(async (browser) => {
  const page = await browser.openWindow();
  await page.showAll();
  await page.load(smallRelease);
  const finished = async () => (await page.shown()).finished;

  // Does `first`, holds the page between working out the result and showing it, and does `second`.
  // Returns what the page had last shown by then.
  async function whileBusy(first, second) {
    await page.evaluate(`{
      const figures = () => ["#sentences", ".advice", ".progress"].map((it) => document.querySelector(it)?.textContent).join();
      const before = figures(), note = () => { window.lastShown = document.body.textContent; window.noting = requestAnimationFrame(note); };
      note();
      new MutationObserver((_, observer) => {
        if (figures() === before) return;
        observer.disconnect();
        cancelAnimationFrame(window.noting);
        ${freeze}
      }).observe(document.body, { subtree: true, childList: true, characterData: true });
    }`);
    const frozen = browser.nextFreeze();
    first();
    const release = await frozen;
    // Any sooner, and it would be taken for half of a double click.
    await sleep(600);
    const pressed = second();
    await sleep(100);
    release();
    await pressed;
    await page.settle();
    return page.evaluate("window.lastShown");
  }

  async function pressBoth(first, second) {
    const spots = [await page.spotOf(first), await page.spotOf(second)];
    return whileBusy(() => page.pressAt(spots[0]), () => page.pressAt(spots[1]));
  }

  // The owner's case.
  const shown = await pressBoth("Mark M0 translated", "Mark M3 translated");
  assert.match(`${await finished()}`, /^M0(,M3)?$/);
  assert.match(shown, /Marking M0…/);
  const before = await finished();
  await pressBoth("Mark M7 translated", "Mark M7 translated");
  assert.deepEqual(await finished(), [...before, "M7"]);
  await page.load(smallRelease);
  await page.mark("M2", "M3");
  assert.match(await pressBoth("Put M3 back", "Put M3 back"), /Putting M3 back…/);
  assert.deepEqual(await finished(), ["M2"]);
});
