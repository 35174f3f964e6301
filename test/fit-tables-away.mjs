#!/usr/bin/env node
// The loads and the changes have to show all of their figures when everyone is marked as away.
import { test } from "node:test";
import { withTab } from "./support/chromium.mjs";
import { openFullestTables } from "./support/crowded.mjs";
import { cutFigures } from "./support/measure.mjs";
import { allWindows, expectNoneIn, fonts } from "./support/widths.mjs";

await withTab(async (tab) => {
  for (const font of fonts) {
    for (const [seed, path] of [[5, "server"], [6, "server/api/billing"]]) {
      await test(`with a font of ${font}, team ${seed}'s fullest tables fit`, async () => {
        await openFullestTables(tab, { font, seed, path, onlyIn: [] });
        await expectNoneIn(tab, allWindows(font), cutFigures);
      });
    }
  }
});
