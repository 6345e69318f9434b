#!/usr/bin/env node
// Presses the planner's buttons while the page is busy, and still shows its old rows.
import assert from "node:assert/strict";
import { setTimeout as sleep } from "node:timers/promises";
import { button, freeze, withBrowser } from "./shared/browser.mjs";
import { checkQuickPresses } from "./shared/checks.mjs";
import { pick, smallRelease } from "./shared/releases.mjs";

await withBrowser(async (browser) => {
  const page = await browser.openWindow();
  await page.showAll();
  const finished = async () => (await page.shown()).finished;

  // Does `first`, holds the page between working out the result and showing it, and does `second`.
  // Returns what the page had last shown by then.
  async function whileBusy(first, second) {
    await page.evaluate(`{
      const figures = () => ["#sentences", ".advice", ".progress"].map((it) => document.querySelector(it)?.textContent).join();
      const before = figures(), note = () => { window.lastShown = document.body.textContent; window.noting = requestAnimationFrame(note); };
      note();
      new MutationObserver((_, observer) => {
        if (figures() === before) return;
        observer.disconnect();
        cancelAnimationFrame(window.noting);
        ${freeze}
      }).observe(document.body, { subtree: true, childList: true, characterData: true });
    }`);
    const frozen = browser.nextFreeze();
    first();
    const release = await frozen;
    // Any sooner, and it would be taken for half of a double click.
    await sleep(600);
    const pressed = second();
    await sleep(100);
    release();
    await pressed;
    await page.settle();
    return page.evaluate("window.lastShown");
  }

  await checkQuickPresses([page], smallRelease, async (first, second) => {
    const spots = [await page.spotOf(first), await page.spotOf(second)];
    const shown = await whileBusy(() => page.pressAt(spots[0]), () => page.pressAt(spots[1]));
    const [verb, manual] = first.split(" ");
    assert.match(shown, new RegExp(verb === "Mark" ? `Marking ${manual}…` : `Putting ${manual} back…`));
  });

  // Whatever moves the rows, and however the next press is made, only the manuals that were aimed at
  // change. The page says so if that press did nothing.
  const other = await browser.openWindow();
  const clickAt = async (label) => { const spot = await page.spotOf(label); return () => page.pressAt(spot); };
  const causes = {
    "a mark": (mark) => clickAt(mark),
    "putting back": (_, putBack) => clickAt(putBack),
    "another window's mark": (mark) => () => other.click(mark),
    "a pick": () => () => page.click("M11"),
    "a search": () => () => page.evaluate(`{
      const field = document.querySelector("#sentences input");
      field.value = "M1";
      field.dispatchEvent(new Event("input", { bubbles: true }));
    }`),
  };
  const ways = {
    "a click": async (label) => [await clickAt(label)],
    "a click that ends afterwards": async (label) => {
      const spot = await page.spotOf(label);
      return [() => page.mouse("mousePressed", spot), () => page.mouse("mouseReleased", spot)];
    },
  };
  for (const [cause, prepare] of Object.entries(causes)) {
    for (const [way, aim] of [...Object.entries(ways), ...Object.entries(ways)]) {
      if ((await finished()).length < 2) await page.mark("M9", "M10");
      await page.reload();
      const was = await finished(), labels = await page.evaluate(`[...document.querySelectorAll("#planner button")].map((it) => it.ariaLabel ?? it.textContent)`);
      const [mark, putBack] = ["Mark", "Put"].map((verb) => pick(labels.filter((it) => it.startsWith(verb) && !it.includes("M11"))));
      const first = { "a mark": mark, "putting back": putBack, "another window's mark": mark }[cause];
      const second = pick(labels.filter((it) => it !== first && !it.includes("M11")));
      console.log(`${second}, by ${way}, after ${cause}`);
      const [start, end] = await aim(second);
      await whileBusy(await prepare(mark, putBack), start);
      await end?.();
      await page.settle(50);
      const now = await finished(), isIgnored = (await page.text("body")).includes("Nothing was marked or put back");
      const changed = [...was, ...now].filter((it) => was.includes(it) !== now.includes(it));
      const aimedAt = [first, isIgnored ? undefined : second].filter(Boolean).map((it) => it.split(" ")[1]);
      assert.deepEqual(changed.sort(), aimedAt.sort());
    }
  }

  // A second Enter is meant for the button that still seems to have the focus.
  await page.load(smallRelease);
  await page.evaluate(`${button("Mark M4 translated")}.focus()`);
  const enter = () => page.pressKey("Enter", 13, "\r");
  await whileBusy(enter, enter);
  assert.deepEqual(await finished(), ["M4"]);
});
