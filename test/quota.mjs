#!/usr/bin/env node
// Loads files when the browser has little room left.
import assert from "node:assert/strict";
import { withBrowser } from "./shared/browser.mjs";
import { bulkyRelease, withDryCloth } from "./shared/releases.mjs";

const files = bulkyRelease();

// Gives `script` a page that has the owner's start saved, and room for so many such releases.
const withRoomFor = (releases, script) => withBrowser(async (browser) => {
  const first = await browser.openWindow();
  await first.load(files);
  await first.markArmInGerman();
  await browser.quit();
  const page = await browser.reopen(), origin = browser.origin;
  const { usage } = await page.send("Storage.getUsageAndQuota", { origin });
  await page.send("Storage.overrideQuotaForOrigin", { origin, quotaSize: Math.round(usage * releases) });
  await script(page);
});

// The owner's case.
await withRoomFor(1.5, async (page) => {
  await page.load(withDryCloth(files), { isCorrection: true });
  assert.match(await page.summary(), /^Nothing was loaded\. This browser has no room .*; 169; Arm: German$/);
  await page.reload();
  assert.equal(await page.summary(), "169; Arm: German");
});
