#!/usr/bin/env node
// What the page says when the browser refuses the clipboard.
import assert from "node:assert/strict";
import { test } from "node:test";
import { withTab } from "./support/chromium.mjs";

// This runs in the page.
function refuseClipboard() {
  navigator.clipboard.writeText = () => Promise.reject(new DOMException("", "NotAllowedError"));
  document.execCommand = () => false;
}

await withTab(async (tab) => {
  for (const what of ["list", "plan"]) {
    await test(`Copy ${what} says that the browser wouldn't copy the ${what}`, async () => {
      await tab.visit();
      await tab.run(refuseClipboard);
      for (const label of ["Fill", "Idris is away", `Copy ${what}`]) await tab.press(label);
      const [notice, ...others] = await tab.texts(".toast");
      assert.ok(notice.startsWith(`This browser wouldn't copy the ${what}.`), notice);
      assert.deepEqual(others, []);
    });
  }
});
