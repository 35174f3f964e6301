#!/usr/bin/env node
// The loads and the changes have to show all of their figures, even when they're fullest.
import assert from "node:assert/strict";
import { test } from "node:test";
import { withTab } from "./support/chromium.mjs";
import { openCrowded } from "./support/crowded.mjs";
import { cutFigures } from "./support/measure.mjs";
import { expectNoneAtAnyWidth, fonts } from "./support/widths.mjs";

await withTab(async (tab) => {
  for (const font of fonts) {
    for (const scene of [
      { seed: 4, isAllAway: false },
      { seed: 5, isAllAway: true, path: "server" },
      { seed: 6, isAllAway: true, path: "server/api/billing" },
    ]) {
      await test(`with a font of ${font}, team ${scene.seed}'s fullest tables fit`, async () => {
        await openCrowded(tab, { font, ...scene });
        await tab.choose(".changes select:has([value='100'])", "100");
        assert.ok((await tab.texts(".changes tbody tr")).length > 10);
        await expectNoneAtAnyWidth(tab, font, [cutFigures]);
      });
    }
  }
});
