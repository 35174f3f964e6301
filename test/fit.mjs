#!/usr/bin/env node
// What has to show in full, with the browser's usual font and with a large one.
import assert from "node:assert/strict";
import { test } from "node:test";
import { withTab } from "./support/chromium.mjs";
import { crowdedFigures, cutFigures, cutNames, hiddenAnswer } from "./support/measure.mjs";
import { allWindows, expectNoneIn, fonts } from "./support/widths.mjs";

// This runs in the page. Any tile may be uncovered, and no invented name is wider than Emeka.
function suggestEmekaEverywhere() {
  const learner = document.querySelector(".suggested").cloneNode(true);
  learner.replaceChildren(learner.querySelector("svg"), "Emeka");
  for (const tile of document.querySelectorAll(".tile")) {
    tile.querySelector(".suggested")?.remove();
    tile.querySelector("b").after(learner.cloneNode(true));
  }
}

await withTab(async (tab) => {
  for (const width of [360, 1080, 1280, 1366, 1440]) {
    await test(`with a font of 20 at ${width} pixels, figures and names are whole`, async () => {
      await tab.resize(width);
      await tab.visit({ font: 20 });
      const [title, , , , files, days] = await tab.texts(".changes tbody tr:first-child td");
      assert.deepEqual([title.split(" ").at(-1), files, days], ["#1400", "4", "0"]);
      assert.equal((await tab.texts(".tile b")).length, 27);
      assert.deepEqual(await tab.texts("[aria-label^='mobile/'] .suggested"), ["Oskar", "Wren", "Wren"]);
      assert.deepEqual([...await tab.run(...cutFigures), ...await tab.run(cutNames)], []);
    });
  }

  await test("with the usual font at 1051 pixels and a scrollbar, android is whole", async () => {
    await tab.resize(1051);
    await tab.visit();
    assert.deepEqual(await tab.run(cutNames), []);
  });

  for (const [font, width] of [[16, 320], [20, 360], [20, 390]]) {
    await test(`with a font of ${font} at ${width} pixels, the grid's totals are apart`, async () => {
      await tab.resize(width, { hasScrollbar: false });
      await tab.visit({ font });
      const totals = [95, 115, 99, 149, 293, 141, 112, 129, 161, 105, 130, 57];
      assert.deepEqual(await tab.texts(".pairs tfoot td"), totals.map(String));
      assert.deepEqual(await tab.run(crowdedFigures, ".pairs tfoot td"), []);
    });
  }

  for (const [width, height] of [[360, 640], [1280, 720], [1366, 650]]) {
    await test(`with a font of 20 at ${width} pixels, the longest notice leaves an answer in sight`, async () => {
      await tab.resize(width, { height });
      await tab.visit({ font: 20 });
      await tab.click("#learning-plan .primary");
      await tab.click(".masthead .row > button:last-child");
      assert.match((await tab.texts(".toast"))[0], /14 entries was emptied/);
      for (const path of ["server/api/billing", "infra/alerts"]) {
        const tile = `.tile[aria-label='${path}']`;
        await tab.run((target) => document.querySelector(target).focus(), tile);
        await tab.click(tile);
        assert.deepEqual(await tab.run(hiddenAnswer), []);
      }
    });
  }

  // Forced colors give each tile a border.
  for (const font of fonts) {
    for (const forcedColors of [undefined, "light"]) {
      const setting = `a font of ${font}${forcedColors ? " and forced colors" : ""}`;
      await test(`with ${setting}, every tile has room for its name and any learner`, async () => {
        await tab.visit({ font, forcedColors });
        await tab.run(suggestEmekaEverywhere);
        await expectNoneIn(tab, allWindows(font), [cutNames]);
      });
    }

    await test(`with a font of ${font}, the grid and the calendar keep their figures apart`, async () => {
      // With this scoring, most folders are uncovered, so the weeks' counts have two digits.
      await tab.visit({ font, saved: { seed: 4, schedule: {}, scoring: { half_life: 30, bar: 8 } } });
      await expectNoneIn(
        tab,
        allWindows(font),
        [crowdedFigures, ".pairs :is(tbody, tfoot) td"],
        [crowdedFigures, ".week b"],
        [crowdedFigures, ".week small", 0],
        [crowdedFigures, ".week small + span"],
      );
    });
  }
});
