#!/usr/bin/env node
// The owner's cases of two windows and of quick presses, in a release that's large enough to keep
// the page busy by itself. It takes a few minutes:
//
//     stet build && SITE=site/tmp/site slow/large.mjs
import assert from "node:assert/strict";
import { setTimeout as sleep } from "node:timers/promises";
import { withBrowser } from "../test/shared/browser.mjs";
import { largeRelease } from "../test/shared/releases.mjs";

const { next, last } = largeRelease("ordinary");
const files = { next: next.replaceAll("Manual ", "M"), last: last.replaceAll("Manual ", "M") };

await withBrowser(async (browser) => {
  const [a, b] = [await browser.openWindow(), await browser.openWindow()];
  await b.showAll();
  const finished = async () => (await b.shown()).finished;
  async function startWith(...manuals) {
    await a.load(files);
    await a.mark(...manuals);
    await b.reload();
  }

  async function pressBoth(first, second) {
    const spots = [await b.spotOf(first), await b.spotOf(second)];
    b.pressAt(spots[0]);
    await sleep(600);
    await b.pressAt(spots[1]);
    await b.settle();
  }

  await startWith();
  await pressBoth("Mark M0 translated", "Mark M3 translated");
  assert.match(`${await finished()}`, /^M0(,M3)?$/);
  const before = await finished();
  await pressBoth("Mark M7 translated", "Mark M7 translated");
  assert.deepEqual(await finished(), [...before, "M7"]);
  await startWith("M2", "M3");
  await pressBoth("Put M3 back", "Put M3 back");
  assert.deepEqual(await finished(), ["M2"]);

  // B makes one pick after another until A's change has been saved, and then M5 is pressed there.
  for (const [inA, name, marked] of [
    [() => a.mark("M2"), "next.csv", ["M0", "M1", "M2"]],
    [() => a.load({ ...files, name: "fixed.csv" }, { isCorrection: true }), "fixed.csv", ["M0", "M1"]],
  ]) {
    await startWith("M0", "M1");
    const [bar, mark] = [await b.spotOf("M5"), await b.spotOf("Mark M5 translated")];
    const picking = setInterval(() => b.pressAt(bar), 600);
    await sleep(700);
    await inA().finally(() => clearInterval(picking));
    await b.pressAt(mark);
    await b.settle();
    const said = await b.texts(".toast");
    console.log(name, said);
    for (const page of [a, b]) {
      const expected = { name, finished: said.length > 0 ? marked : [...marked, "M5"] };
      await page.settle();
      assert.deepEqual(await page.shown(), expected);
      await page.reload();
      assert.deepEqual(await page.shown(), expected);
    }
  }
});
