#!/usr/bin/env node
// Kills the browser during or after a load, and looks at what it has when it's opened again.
import assert from "node:assert/strict";
import { setTimeout as sleep } from "node:timers/promises";
import { withBrowser } from "./shared/browser.mjs";
import { below, bulkyRelease, exampleRelease, withDryCloth } from "./shared/releases.mjs";

// A kill soon after a correction leaves a release that can be read, with its mark.
await Promise.all([0, 1, 3, 8].map((seconds) => withBrowser(async (browser) => {
  let page = await browser.openWindow();
  await page.load(exampleRelease);
  await page.markArmInGerman();
  await browser.quit();
  page = await browser.reopen();
  await page.load(withDryCloth(exampleRelease), { isCorrection: true });
  assert.equal(await page.summary(), "128; Arm: German");
  await sleep(1000 * seconds);
  await browser.kill();
  page = await browser.reopen();
  assert.match(await page.summary(), /^(169|128); Arm: German$/);
})));

// Any load, killed at any moment, leaves the earlier release or the later one, whole and with its
// marks. Once the page has shown a release or a mark, that's the one.
await withBrowser(async (browser) => {
  const bulky = bulkyRelease();
  let page = await browser.openWindow();
  await page.load(bulky);
  for (let round = 0; round < 10; round++) {
    if ((await page.shown()).finished.length === 0) await page.markArmInGerman();
    const state = async () => `${(await page.shown()).name} ${await page.summary()}`;
    const earlier = await state(), name = `round-${round}.csv`, isCorrection = below(3) > 0;
    const [files, marked, unmarked] = earlier.includes("169") ? [withDryCloth(bulky), 128, 181] : [bulky, 169, 237];
    const later = isCorrection ? `${name} ${marked}; Arm: German` : `${name} ${unmarked}`;
    await page.chooseFiles({ ...files, name }, { isCorrection });
    await page.click("Load");
    if (!isCorrection) {
      await page.waitFor("dialog.confirm");
      await page.click("Discard");
    }

    const isSeen = round % 3 === 2;
    await (isSeen ? page.waitFor("body:not(:has(.loader))") : sleep(below(500)));
    await browser.kill();
    page = await browser.reopen();
    const found = await state();
    console.log(`${earlier} → ${found}`);
    assert(found === later || found === earlier && !isSeen, `it's neither ${earlier} nor ${later}`);
  }
});
