#!/usr/bin/env node
// The loads and the changes have to show all of their figures, however they're sorted.
import { test } from "node:test";
import { withTab } from "./support/chromium.mjs";
import { openCrowded } from "./support/crowded.mjs";
import { cutFigures, hiddenHeadings } from "./support/measure.mjs";
import { allWindows, breaks, expectNoneIn, tightestWindows } from "./support/widths.mjs";

// Forced colors give buttons and badges a border.
const settings = {
  "the usual font": { font: 16, hasScrollbar: false },
  "the usual font and forced colors": { font: 16, hasScrollbar: true, forcedColors: "light" },
  "a font of 20 and forced colors": { font: 20, hasScrollbar: true, forcedColors: "light" },
};

await withTab(async (tab) => {
  for (const [name, { font, hasScrollbar, forcedColors }] of Object.entries(settings)) {
    // A sorted column's heading has an arrow, and the pages' buttons are widest in mid-list.
    await test(`with ${name}, the tables fit in any order, and on a later page`, async (run) => {
      await openCrowded(tab, { seed: 4, onlyIn: [], path: "server", font, forcedColors });
      for (let column = 1; column <= 6; column++) {
        await tab.click(`.loads th:nth-child(${column}) button`);
        await tab.click(`.changes th:nth-child(${column}) button`);
        await run.test(`by column ${column}`, () => expectNoneIn(
          tab,
          tightestWindows(font, hasScrollbar),
          cutFigures,
          [hiddenHeadings, breaks.changesAsCards * font],
        ));
      }

      for (let page = 1; page < 6; page++) await tab.press("Next page");
      await expectNoneIn(tab, allWindows(font), cutFigures);
    });
  }
});
