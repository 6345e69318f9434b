#!/usr/bin/env node
// Loads a release that's at every limit into the built page, in Chromium, and times a load, a pick,
// a mark, a reload and a correction. To time other shapes of release, name them:
//
//     stet build && SITE=site/tmp/site test/limits.mjs ordinary long borderline
import assert from "node:assert/strict";
import { withBrowser } from "./shared/browser.mjs";
import { largeRelease } from "./shared/releases.mjs";

// How many seconds these steps take.
async function timed(...steps) {
  const start = performance.now();
  for (const step of steps) await step();
  return Math.round((performance.now() - start) / 100) / 10;
}

await withBrowser(async (browser) => {
  const page = await browser.openWindow();
  const press = (label, selector) => timed(() => page.click(label), () => page.waitFor(selector));
  const pressToLoad = (label) => timed(() => page.click(label), () => page.waitForLoad());
  for (const shape of process.argv.length > 2 ? process.argv.slice(2) : ["alike"]) {
    const files = largeRelease(shape);
    await page.chooseFiles(files);
    const load = await pressToLoad("Load");
    assert.equal(await page.text(".alert"), undefined);
    assert.match(await page.text(".context"), / of the 1,200,000 /);
    const pick = await press("Manual 1", ".pick");
    await press("Clear selection", ".selection .muted");
    const mark = await press("Mark Manual 0 translated", ".marks");
    assert.match(await page.text(".context"), / of the 1,100,000 /);
    const left = await page.text(".total strong");
    const reload = await timed(() => page.reload());
    assert.equal(await page.text(".total strong"), left);

    // Every sentence that ends in a full stop is reworded, so its numbers have to be read again.
    const next = files.next.replace(/\."$/gm, '!"'), reworded = next.match(/^Manual 0,.*!"$/gm);
    await page.chooseFiles({ ...files, next }, { isCorrection: true });
    let correction = await pressToLoad("Load");
    if (reworded) {
      assert.equal(await page.text("dialog.confirm h2"), `Count ${reworded.length} added or reworded sentences as translated?`);
      correction += await press("Count as translated", "body:not(:has(.loader)), .alert");
      correction = Math.round(10 * correction) / 10;
    }
    assert.equal(await page.text("dialog"), undefined);
    assert.match(await page.text(".context"), / of the 1,100,000 /);
    console.log(shape, JSON.stringify({ left, load, pick, mark, reload, correction }));
    assert(Math.max(load, correction) < 30, `${shape}: a load took 30 s or more`);
    await press("Back to the demo", "dialog.confirm");
    await press("Discard", ".segmented");
  }
});
