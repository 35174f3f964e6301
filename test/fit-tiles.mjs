#!/usr/bin/env node
// Every tile has to have room for its name and for any suggested learner.
import { test } from "node:test";
import { withTab } from "./support/chromium.mjs";
import { cutNames } from "./support/measure.mjs";
import { allWindows, expectNoneIn, fonts } from "./support/widths.mjs";

// This runs in the page. Any tile may be uncovered, and no invented name is wider than Emeka.
function suggestEmekaEverywhere() {
  const learner = document.querySelector(".suggested").cloneNode(true);
  learner.replaceChildren(learner.querySelector("svg"), "Emeka");
  for (const tile of document.querySelectorAll(".tile")) {
    tile.querySelector(".suggested")?.remove();
    tile.querySelector("b").after(learner.cloneNode(true));
  }
}

await withTab(async (tab) => {
  await test("on a first visit, every tile shows its name and its learner", async () => {
    await tab.visit();
    await expectNoneIn(tab, allWindows(16), [cutNames]);
  });

  // Forced colors give each tile a border.
  for (const font of fonts) {
    for (const forcedColors of [undefined, "light"]) {
      const setting = `a font of ${font}${forcedColors ? " and forced colors" : ""}`;
      await test(`with ${setting}, every tile has room for its name and any learner`, async () => {
        await tab.visit({ font, forcedColors });
        await tab.run(suggestEmekaEverywhere);
        await expectNoneIn(tab, allWindows(font), [cutNames]);
      });
    }
  }
});
