#!/usr/bin/env node
// Loads files when the browser has little room left.
import assert from "node:assert/strict";
import { withBrowser } from "./shared/browser.mjs";
import { bulkyRelease, withDryCloth } from "./shared/releases.mjs";

const files = bulkyRelease();

// Gives `script` a page that has those files saved with one mark, and room for so many such releases.
const withRoomFor = (releases, script) => withBrowser(async (browser) => {
  const first = await browser.openWindow();
  await first.load(files);
  await first.markArmInGerman();
  await browser.quit();
  const page = await browser.reopen(), origin = browser.origin;
  const { usage } = await page.send("Storage.getUsageAndQuota", { origin });
  await page.send("Storage.overrideQuotaForOrigin", { origin, quotaSize: Math.round(usage * releases) });
  await script(page);
});

// A correction needs room for both releases, and without it the saved one is left alone.
await withRoomFor(1.5, async (page) => {
  await page.load(withDryCloth(files), { isCorrection: true });
  assert.match(await page.summary(), /^Nothing was loaded\. This browser has no room .*; 169; Arm: German$/);
  await page.reload();
  assert.equal(await page.summary(), "169; Arm: German");
});

// However much room there is, a reload brings back one release whole. It's the later one unless the
// page said otherwise.
for (const releases of [0.5, 1.02, 1.9, 3]) {
  await withRoomFor(releases, async (page) => {
    let saved = "169; Arm: German";
    for (const [isCorrection, later] of [[true, "128; Arm: German"], [false, "181"]]) {
      await page.load(withDryCloth(files), { isCorrection });
      const shown = await page.summary();
      console.log(releases, shown);
      if (await page.text(".alert")) assert(releases < 3 && shown.endsWith(isCorrection ? saved : later));
      else assert.equal(shown, saved = later);
      await page.reload();
      assert.equal(await page.summary(), saved);
    }

    // Room can always be made.
    await page.click("Back to the demo");
    await page.waitFor("dialog.confirm, .segmented");
    await page.discardIfAsked();
    await page.waitFor(".segmented");
    await page.reload();
    assert.match(await page.text("hgroup p"), /invented release/);
  });
}
