// Prints the source language that a first visit starts from, for fonts.py.
import { withBrowser } from "./browser.mjs";

await withBrowser(async (browser) => {
  const page = await browser.openWindow();
  console.log((await page.texts(`[aria-pressed="true"]`)).join("\n"));
});
