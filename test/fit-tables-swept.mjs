#!/usr/bin/env node
// The loads and the changes have to show all of their figures between the layout's breaks too.
import { test } from "node:test";
import { withTab } from "./support/chromium.mjs";
import { openFullestTables } from "./support/crowded.mjs";
import { cutFigures } from "./support/measure.mjs";
import { expectNoneIn, sweptWindows } from "./support/widths.mjs";

await withTab(async (tab) => {
  for (const [seed, path] of [[4, ""], [5, "server"], [6, "web/app/catalog"]]) {
    await test(`team ${seed}'s fullest tables fit at every 40th width`, async () => {
      await openFullestTables(tab, { seed, path, onlyIn: [] });
      await expectNoneIn(tab, sweptWindows(16), cutFigures);
    });
  }
});
