#!/usr/bin/env node
// The loads and the changes have to show all of their figures, on a first visit and with everyone in.
import assert from "node:assert/strict";
import { test } from "node:test";
import { withTab } from "./support/chromium.mjs";
import { openFullestTables } from "./support/crowded.mjs";
import { cutFigures } from "./support/measure.mjs";
import { allWindows, expectNoneIn } from "./support/widths.mjs";

await withTab(async (tab) => {
  for (const path of ["", "server", "server/api/billing"]) {
    await test(`on a first visit, the tables fit for ${path || "the whole repository"}`, async () => {
      await tab.visit();
      if (path) await tab.clickOnMap(path);
      await expectNoneIn(tab, allWindows(16), cutFigures);
    });
  }

  for (const [font, seed] of [[16, 4], [16, 5], [20, 4]]) {
    await test(`with a font of ${font}, team ${seed}'s longest lists of who could review fit`, async () => {
      await openFullestTables(tab, { font, seed });
      const couldReview = await tab.texts(".changes td:nth-child(4)");
      assert.ok(couldReview.some((names) => names.split(",").length >= 6));
      await expectNoneIn(tab, allWindows(font), cutFigures);
    });
  }
});
