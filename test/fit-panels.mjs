#!/usr/bin/env node
// The grid, the calendar and the learning plan have to fit, and so does a first visit in a large font.
import assert from "node:assert/strict";
import { test } from "node:test";
import { withTab } from "./support/chromium.mjs";
import { crowdedFigures, cutFigures, cutNames, overflowing } from "./support/measure.mjs";
import { allWindows, expectNoneIn, fonts } from "./support/widths.mjs";

// At a familiarity of 6, entries are long and an offer may be for several weeks. Taking out mobile's
// entries leaves offers there, and lowering the limit puts others on hold.
async function openLongPlan(tab) {
  await tab.visit();
  await tab.choose("[aria-label='Workload limit']", "40");
  const firstVisit = await tab.saved();
  await tab.visit({ saved: { ...firstVisit, scoring: { half_life: 90, bar: 6 } } });
  await tab.press("Fill");
  const filled = await tab.saved();
  const entries = filled.entries.filter((entry) => entry.folder.names[0] !== "mobile");
  await tab.visit({ saved: { ...filled, entries, max_workload: 18 } });
}

await withTab(async (tab) => {
  for (const width of [360, 1080, 1280, 1366, 1440]) {
    await test(`with a font of 20 at ${width} pixels, figures and names are whole`, async () => {
      await tab.resize(width);
      await tab.visit({ font: 20 });
      const [title, , , , files, days] = await tab.texts(".changes tbody tr:first-child td");
      assert.deepEqual([title.split(" ").at(-1), files, days], ["#1400", "4", "0"]);
      assert.equal((await tab.texts(".tile b")).length, 27);
      assert.deepEqual(await tab.texts("[aria-label^='mobile/'] .suggested"), ["Oskar", "Wren", "Wren"]);
      assert.deepEqual([...await tab.run(...cutFigures), ...await tab.run(cutNames)], []);
    });
  }

  for (const [font, width] of [[16, 320], [20, 360], [20, 390]]) {
    await test(`with a font of ${font} at ${width} pixels, the grid's totals are apart`, async () => {
      await tab.resize(width, { hasScrollbar: false });
      await tab.visit({ font });
      const totals = [95, 115, 99, 149, 293, 141, 112, 129, 161, 105, 130, 57];
      assert.deepEqual(await tab.texts(".pairs tfoot td"), totals.map(String));
      assert.deepEqual(await tab.run(crowdedFigures, ".pairs tfoot td"), []);
    });
  }

  for (const font of fonts) {
    await test(`with a font of ${font}, the grid and the calendar keep their figures apart`, async () => {
      // With this scoring, most folders are uncovered, so the weeks' counts have two digits.
      await tab.visit({ font, saved: { seed: 4, schedule: {}, scoring: { half_life: 30, bar: 8 } } });
      await expectNoneIn(
        tab,
        allWindows(font),
        [crowdedFigures, ".pairs :is(tbody, tfoot) td"],
        [crowdedFigures, ".week b"],
        [crowdedFigures, ".week small", 0],
        [crowdedFigures, ".week small + span"],
      );
    });
  }

  await test("the learning plan fits, with long entries, holds and offers", async () => {
    await openLongPlan(tab);
    assert.ok((await tab.texts(".on-hold")).length > 0 && (await tab.texts(".offer")).length > 0);
    await expectNoneIn(tab, allWindows(16), [overflowing, "#learning-plan :is(li, div, p, h3, small)"]);
  });
});
