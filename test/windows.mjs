#!/usr/bin/env node
// Two windows change one loaded release, while one of them is too busy to hear of the other. Only a
// real browser shows this, since each of its windows has a copy of what's stored.
import assert from "node:assert/strict";
import { setTimeout as sleep } from "node:timers/promises";
import { button, freeze, withBrowser } from "./shared/browser.mjs";
import { checkBusyWindow, expectEverywhere, startAfresh } from "./shared/checks.mjs";
import { below, pick, smallRelease } from "./shared/releases.mjs";

await withBrowser(async (browser) => {
  const [a, b] = [await browser.openWindow(), await browser.openWindow()];

  await checkBusyWindow([a, b], smallRelease, async (changeInA) => {
    const frozen = browser.nextFreeze();
    const pressed = b.evaluate(`${freeze} ${button("Mark M5 translated")}.click()`);
    const release = await frozen;
    await changeInA();
    release();
    await pressed;
    await b.settle();
    return (await b.text("body")).includes("M5 wasn't marked");
  });

  // Any two changes, with B busy from just before its own or from any moment within it. Each one
  // takes effect unless its window says that it didn't, and nothing else changes.
  await startAfresh([a, b], smallRelease, ["M0", "M1"]);
  const manuals = Array.from({ length: 12 }, (_, at) => `M${at}`);
  let expected = await a.shown();
  for (let round = 0; round < 12; round++) {
    const changes = [];
    for (const [page, own] of [[a, ["M1", "M2", "M3"]], [b, ["M4", "M5"]]]) {
      const manual = pick(own), isMarked = expected.finished.includes(manual);
      if (below(3)) {
        const label = isMarked ? `Put ${manual} back` : `Mark ${manual} translated`;
        const apply = () => (expected.finished = manuals.filter((it) => it === manual ? !isMarked : expected.finished.includes(it)));
        changes.push({ page, label, apply });
      } else {
        const name = `fixed-${round}.csv`;
        await page.chooseFiles({ ...smallRelease, name }, { isCorrection: true });
        changes.push({ page, label: "Load", apply: () => (expected.name = name) });
      }
    }

    const [inA, inB] = changes, delay = pick([undefined, below(20), below(80)]);
    const frozen = browser.nextFreeze(), click = `${button(inB.label)}.click();`;
    b.evaluate(delay === undefined ? freeze + click : `${click} void setTimeout(() => ${freeze}, ${delay})`);
    const release = await frozen;
    await a.click(inA.label);
    // A may have to wait for B, if that's in the middle of saving.
    await Promise.race([a.settle(), sleep(1000)]);
    release();
    await Promise.all([a.settle(), b.settle()]);
    for (const { page, apply } of changes) {
      // A window that hears of the other's correction first unticks its box, and so asks to discard that.
      const question = await page.text("dialog.confirm h2");
      if (question) assert.deepEqual([inA.label, inB.label, question], ["Load", "Load", `Discard fixed-${round}.csv?`]);
      else if (!/Nothing was loaded|wasn't marked|wasn't put back/.test(await page.text("body"))) apply();
    }
    console.log(`${inA.label} in A, and ${inB.label} in B, busy after ${delay} ms`);
    await expectEverywhere([a, b], expected);
  }
});
