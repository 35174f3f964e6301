#!/usr/bin/env node
// What has to be told apart and read with forced colors, as in a high contrast theme.
import assert from "node:assert/strict";
import { test } from "node:test";
import { withTab } from "./support/chromium.mjs";
import { photograph } from "./support/pixels.mjs";

// The window is tall enough that the answer doesn't cover a tile, and sharp enough that thin
// letters reach their full color.
const screen = { height: 2400, hasScrollbar: false, pixelRatio: 2 };

const tile = (path) => `.tile[aria-label='${path}']`;
const grounds = (looks) => looks.map((it) => it.ground);
const unreadable = (looks) => looks.filter((it) => it.contrast < 4.5);

await withTab(async (tab) => {
  for (const forcedColors of ["light", "dark"]) {
    await tab.resize(1280, screen);
    await tab.visit({ forcedColors });
    const look = await photograph(tab);

    await test(`${forcedColors}: the four levels differ, and match the legend`, async () => {
      const paths = ["server/api/auth", "server/api/billing", "web/app/checkout", "data/pipelines"];
      const tiles = grounds((await Promise.all(paths.map((path) => look(tile(path))))).flat());
      assert.equal(new Set(tiles).size, 4);
      assert.deepEqual(tiles, grounds(await look(".legend b")));
    });

    await test(`${forcedColors}: Wren is marked on mobile/sync, as in the key`, async () => {
      const wren = grounds(await look(`${tile("mobile/sync")} .suggested`));
      assert.notDeepEqual(wren, grounds(await look(tile("mobile/sync"))));
      assert.deepEqual(wren, grounds(await look(".key .note span")));
    });

    await test(`${forcedColors}: the selected folder and its week's count can be read`, async () => {
      await tab.click(tile("mobile/android"));
      const selected = ".week[aria-pressed=true] b, .selection [aria-current]";
      const texts = await (await photograph(tab))(selected, { isText: true });
      assert.deepEqual(texts.map((it) => it.name), ["6", "android"]);
      assert.deepEqual(unreadable(texts), []);
    });
  }
});
