#!/usr/bin/env node
// Kills the browser during or after a load, and looks at what it has when it's opened again.
import assert from "node:assert/strict";
import { setTimeout as sleep } from "node:timers/promises";
import { withBrowser } from "./shared/browser.mjs";
import { ownersRelease, withDryCloth } from "./shared/releases.mjs";

// The owner's case.
await Promise.all([0, 1, 3, 8].map((seconds) => withBrowser(async (browser) => {
  let page = await browser.openWindow();
  await page.load(ownersRelease);
  await page.markArmInGerman();
  await browser.quit();
  page = await browser.reopen();
  await page.load(withDryCloth(ownersRelease), { isCorrection: true });
  assert.equal(await page.summary(), "128; Arm: German");
  await sleep(1000 * seconds);
  await browser.kill();
  page = await browser.reopen();
  assert.match(await page.summary(), /^(169|128); Arm: German$/);
})));
