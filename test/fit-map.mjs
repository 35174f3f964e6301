#!/usr/bin/env node
// The map has to suit the window, hold the most names, and keep its answer in sight in a large font.
import assert from "node:assert/strict";
import { test } from "node:test";
import { withTab } from "./support/chromium.mjs";
import { openCrowded } from "./support/crowded.mjs";
import { cutNames, hiddenAnswer } from "./support/measure.mjs";
import { allWindows, expectNoneIn } from "./support/widths.mjs";

// This runs in the page.
function mapShape() {
  const box = (selector) => document.querySelector(selector).getBoundingClientRect();
  const [server, web] = ["server", "web"].map((path) => box(`.group:has(> [aria-label=${path}])`));
  const place = web.top >= server.bottom ? "under" : web.left >= server.right ? "beside" : "over";
  return `${box(".treemap").height} high, with web ${place} server`;
}

await withTab(async (tab) => {
  for (const [font, widestPhone, tall, wide] of [[16, 700, 1088, 544], [20, 875, 1360, 680]]) {
    await test(`with a font of ${font}, the map is tall up to ${widestPhone} pixels`, async () => {
      await tab.resize(widestPhone);
      await tab.visit({ font });
      assert.equal(await tab.run(mapShape), `${tall} high, with web under server`);
      await tab.resize(widestPhone + 1);
      assert.equal(await tab.run(mapShape), `${wide} high, with web beside server`);
    });
  }

  // With one person in and the usual limit, many tiles have a learner, and all the names they can.
  for (const person of ["Emeka", "Mateo", "Zofia"]) {
    await test(`with only ${person} in, a crowded tile shows its name and its learner`, async () => {
      await openCrowded(tab, { seed: 4, onlyIn: [person], limit: 15 });
      assert.ok((await tab.texts(".suggested")).length >= 10);
      await expectNoneIn(tab, allWindows(16), [cutNames]);
    });
  }

  for (const [width, height] of [[360, 640], [1280, 720], [1366, 650]]) {
    await test(`with a font of 20 at ${width} pixels, the longest notice leaves an answer in sight`, async () => {
      await tab.resize(width, { height });
      await tab.visit({ font: 20 });
      for (const label of ["Fill", "Invent another team"]) await tab.press(label);
      assert.match((await tab.texts(".toast"))[0], /14 entries was emptied/);
      for (const path of ["server/api/billing", "infra/alerts"]) {
        await tab.run((target) => document.querySelector(target).focus(), `.tile[aria-label='${path}']`);
        await tab.clickOnMap(path);
        assert.deepEqual(await tab.run(hiddenAnswer), []);
      }
    });
  }
});
