#!/usr/bin/env node
// The loads and the changes have to show all of their figures, even when they're fullest.
import assert from "node:assert/strict";
import { test } from "node:test";
import { withTab } from "./support/chromium.mjs";
import { cutFigures } from "./support/measure.mjs";
import { expectNoneAtAnyWidth, fonts, tightestWidths } from "./support/widths.mjs";

// The easiest scoring and a limit of 0 give the longest figures and lists of names, and mark
// everyone as over.
async function openCrowded(tab, { font, seed, isAllAway, path, forcedColors }) {
  const plan = { seed, schedule: {}, scoring: { half_life: 360, bar: 1 }, max_workload: 0 };
  await tab.visit({ plan });
  const away = isAllAway ? await tab.texts(".pairs thead th") : [];
  plan.schedule.absences = away.map((person) => ({ person, week: "jul_26" }));
  await tab.visit({ plan, font, forcedColors });
  assert.equal((await tab.texts(".planner input:checked")).length, away.length);
  if (path) await tab.click(`.treemap [aria-label='${path}']`);
}

await withTab(async (tab) => {
  for (const font of fonts) {
    for (const scene of [
      { seed: 4, isAllAway: false },
      { seed: 5, isAllAway: true, path: "server" },
      { seed: 6, isAllAway: true, path: "server/api/billing" },
    ]) {
      await test(`with a font of ${font}, team ${scene.seed}'s fullest tables fit`, async () => {
        await openCrowded(tab, { font, ...scene });
        await tab.choose(".changes select:has([value='100'])", "100");
        assert.ok((await tab.texts(".changes tbody tr")).length > 10);
        await expectNoneAtAnyWidth(tab, font, [cutFigures]);
      });
    }

    // A sorted column's heading has an arrow, the pages' buttons are widest in mid-list, and forced
    // colors give buttons and badges a border.
    await test(`with a font of ${font}, they fit in any order, and on a later page`, async () => {
      await openCrowded(tab, { font, seed: 4, isAllAway: true, path: "server", forcedColors: "light" });
      for (let column = 1; column <= 6; column++) {
        await tab.click(`.loads th:nth-child(${column}) button`);
        await tab.click(`.changes th:nth-child(${column}) button`);
        for (const width of tightestWidths(font)) {
          await tab.resize(width);
          assert.deepEqual(await tab.run(cutFigures), [], `at ${width}, by column ${column}`);
        }
      }

      for (let page = 1; page < 6; page++) await tab.click("[aria-label='Next page']");
      await expectNoneAtAnyWidth(tab, font, [cutFigures]);
    });
  }
});
