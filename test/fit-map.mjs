#!/usr/bin/env node
// The map's shape on a phone, and on anything wider.
import assert from "node:assert/strict";
import { test } from "node:test";
import { withTab } from "./support/chromium.mjs";

// This runs in the page.
function mapShape() {
  const box = (selector) => document.querySelector(selector).getBoundingClientRect();
  const [server, web] = ["server", "web"].map((path) => box(`.group:has(> [aria-label=${path}])`));
  const place = web.top >= server.bottom ? "under" : web.left >= server.right ? "beside" : "over";
  return `${box(".treemap").height} high, with web ${place} server`;
}

await withTab(async (tab) => {
  for (const [font, widestPhone, tall, wide] of [[16, 700, 1088, 544], [20, 875, 1360, 680]]) {
    await test(`with a font of ${font}, the map is tall up to ${widestPhone} pixels`, async () => {
      await tab.resize(widestPhone);
      await tab.visit({ font });
      assert.equal(await tab.run(mapShape), `${tall} high, with web under server`);
      await tab.resize(widestPhone + 1);
      assert.equal(await tab.run(mapShape), `${wide} high, with web beside server`);
    });
  }
});
