#!/usr/bin/env node
// The loads and the changes have to show all of their figures, however they're sorted.
import assert from "node:assert/strict";
import { test } from "node:test";
import { withTab } from "./support/chromium.mjs";
import { openCrowded } from "./support/crowded.mjs";
import { cutFigures } from "./support/measure.mjs";
import { expectNoneAtAnyWidth, fonts, tightestWidths } from "./support/widths.mjs";

await withTab(async (tab) => {
  for (const font of fonts) {
    // A sorted column's heading has an arrow, the pages' buttons are widest in mid-list, and forced
    // colors give buttons and badges a border.
    await test(`with a font of ${font}, the tables fit in any order, and on a later page`, async () => {
      await openCrowded(tab, { font, seed: 4, isAllAway: true, path: "server", forcedColors: "light" });
      for (let column = 1; column <= 6; column++) {
        await tab.click(`.loads th:nth-child(${column}) button`);
        await tab.click(`.changes th:nth-child(${column}) button`);
        for (const width of tightestWidths(font)) {
          await tab.resize(width);
          assert.deepEqual(await tab.run(cutFigures), [], `at ${width}, by column ${column}`);
        }
      }

      for (let page = 1; page < 6; page++) await tab.click("[aria-label='Next page']");
      await expectNoneAtAnyWidth(tab, font, [cutFigures]);
    });
  }
});
