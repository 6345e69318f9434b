#!/usr/bin/env node
// Tries quick presses and two windows on a release that's large enough to keep the page busy by
// itself. It takes a few minutes:
//
//     stet build && SITE=site/tmp/site slow/large.mjs
import { setTimeout as sleep } from "node:timers/promises";
import { withBrowser } from "../test/shared/browser.mjs";
import { checkBusyWindow, checkQuickPresses } from "../test/shared/checks.mjs";
import { largeRelease } from "../test/shared/releases.mjs";

const { next, last } = largeRelease("ordinary");
const files = { next: next.replaceAll("Manual ", "M"), last: last.replaceAll("Manual ", "M") };

await withBrowser(async (browser) => {
  const [a, b] = [await browser.openWindow(), await browser.openWindow()];
  await b.showAll();

  await checkQuickPresses([a, b], files, async (first, second) => {
    const spots = [await b.spotOf(first), await b.spotOf(second)];
    b.pressAt(spots[0]);
    await sleep(600);
    await b.pressAt(spots[1]);
    await b.settle();
  });

  // B makes one pick after another until A's change has been saved.
  await checkBusyWindow([a, b], files, async (changeInA) => {
    const [bar, mark] = [await b.spotOf("M5"), await b.spotOf("Mark M5 translated")];
    const picking = setInterval(() => b.pressAt(bar), 600);
    await sleep(700);
    await changeInA().finally(() => clearInterval(picking));
    await b.pressAt(mark);
    await b.settle();
    const said = await b.texts(".toast");
    console.log("B said", said);
    return said.length > 0;
  });
});
