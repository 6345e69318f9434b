// Checks of a busy page, on a release with the manuals M0 to M11. The scripts in test/ run them on a
// small release whose page they hold busy, and slow/large.mjs on one that keeps it busy by itself.
import assert from "node:assert/strict";
import { setTimeout as sleep } from "node:timers/promises";
import { isDeepStrictEqual } from "node:util";

// Loads the files in the first window and marks these manuals, and has any other window show that.
export async function startAfresh([first, ...others], files, manuals) {
  await first.load(files);
  await first.mark(...manuals);
  for (const page of others) await page.reload();
}

// Every window shows this, before a reload and after it.
export const expectEverywhere = (windows, expected) => Promise.all(windows.map(async (page) => {
  for (let tries = 0; tries < 30 && !isDeepStrictEqual(await page.shown(), expected); tries++) await sleep(300);
  await page.settle();
  assert.deepEqual(await page.shown(), expected);
  await page.reload();
  assert.deepEqual(await page.shown(), expected);
}));

// A second press changes no manual but the one that it was aimed at. `pressBoth` gets two labels, and
// presses the second in the last window while that's still busy with the first.
export async function checkQuickPresses(windows, files, pressBoth) {
  const finished = async () => (await windows.at(-1).shown()).finished;
  await startAfresh(windows, files, []);
  await pressBoth("Mark M0 translated", "Mark M3 translated");
  const before = await finished();
  assert.match(`${before}`, /^M0(,M3)?$/);
  await pressBoth("Mark M7 translated", "Mark M7 translated");
  assert.deepEqual(await finished(), [...before, "M7"]);
  await startAfresh(windows, files, ["M2", "M3"]);
  await pressBoth("Put M3 back", "Put M3 back");
  assert.deepEqual(await finished(), ["M2"]);
}

// A mark in window B doesn't undo a mark or a correction that A saved while B was busy. `markM5After`
// keeps B busy through A's change, presses M5's button there, and returns whether B refused that.
export async function checkBusyWindow([a, b], files, markM5After) {
  for (const [changeInA, name, finished] of [
    [() => a.mark("M2"), "next.csv", ["M0", "M1", "M2"]],
    [() => a.load({ ...files, name: "fixed.csv" }, { isCorrection: true }), "fixed.csv", ["M0", "M1"]],
  ]) {
    await startAfresh([a, b], files, ["M0", "M1"]);
    const isRefused = await markM5After(changeInA);
    await expectEverywhere([a, b], { name, finished: isRefused ? finished : [...finished, "M5"] });
  }
}
