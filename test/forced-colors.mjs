#!/usr/bin/env node
// What has to be told apart and read with forced colors, as in a high contrast theme.
import assert from "node:assert/strict";
import { test } from "node:test";
import { withTab } from "./support/chromium.mjs";
import { photograph } from "./support/pixels.mjs";

// The window is tall enough that the answer doesn't cover a tile, and sharp enough that thin
// letters reach their full color.
const screen = { height: 2400, hasScrollbar: false, pixelRatio: 2 };

const tile = (path) => `.tile[aria-label='${path}']`;
const grounds = (looks) => looks.map((it) => it.ground);
const unreadable = (looks) => looks.filter((it) => it.contrast < 4.5);

// Each has a width, the things to click, and one to leave the pointer on.
const scenes = {
  "a folder of files on a phone": [320, [tile("mobile/sync")], tile("mobile/sync")],
  "a parent": [1280, [".heading[aria-label=mobile]"], ".heading[aria-label=mobile]"],
  "a week that the plan covers": [1051, ["#learning-plan header button"], ".week[aria-pressed=true]"],
  "a week with ready learners and suggested ones": [
    1920,
    ["[aria-label='Add Wren to mobile/android']", "[aria-label='Week of Aug 2']", tile("data/reports")],
    "[aria-label='Week of Jul 5']",
  ],
};

async function expectAllToShow(look) {
  const levels = ["uncovered", "one", "two", "shared"];
  const legend = grounds(await look(".legend b"));
  const [paper] = grounds(await look(".masthead"));
  assert.equal(new Set([paper, ...legend]).size, 5);
  for (const [index, level] of levels.entries()) {
    assert.deepEqual((await look(`.level-${level}`)).filter((it) => it.ground !== legend[index]), []);
  }

  const learners = new Set(grounds(await look(".suggested, .key .note span")));
  assert.ok(learners.size === 1 && !legend.some((ground) => learners.has(ground)));

  // Bars and lines have no text, so only their color shows them.
  const marks = await look("[aria-pressed=false] .bar, .fill, .line, progress, .slot[aria-pressed=true]");
  assert.deepEqual(marks.filter((it) => it.ground === paper), []);
  const [week, bar] = grounds(await look(".week[aria-pressed=true], .week[aria-pressed=true] .bar"));
  assert.notEqual(bar, week);
  assert.ok(new Set(grounds(await look(".pairs tbody td:not(.own)"))).size > 2);

  // A crowded tile may cut off its last reviewers, so they're left to the first of them.
  const words = "main :not(:disabled, :disabled *, .reviewers > :not(:first-child))";
  assert.deepEqual(unreadable(await look(words, { isText: true })), []);
}

await withTab(async (tab) => {
  for (const forcedColors of ["light", "dark"]) {
    await tab.resize(1280, screen);
    await tab.visit({ forcedColors });
    const look = await photograph(tab);

    await test(`${forcedColors}: the four levels differ, and match the legend`, async () => {
      const paths = ["server/api/auth", "server/api/billing", "web/app/checkout", "data/pipelines"];
      const tiles = grounds((await Promise.all(paths.map((path) => look(tile(path))))).flat());
      assert.equal(new Set(tiles).size, 4);
      assert.deepEqual(tiles, grounds(await look(".legend b")));
    });

    await test(`${forcedColors}: Wren is marked on mobile/sync, as in the key`, async () => {
      const wren = grounds(await look(`${tile("mobile/sync")} .suggested`));
      assert.notDeepEqual(wren, grounds(await look(tile("mobile/sync"))));
      assert.deepEqual(wren, grounds(await look(".key .note span")));
    });

    await test(`${forcedColors}: the selected folder and its week's count can be read`, async () => {
      await tab.click(tile("mobile/android"));
      const selected = ".week[aria-pressed=true] b, .selection [aria-current]";
      const texts = await (await photograph(tab))(selected, { isText: true });
      assert.deepEqual(texts.map((it) => it.name), ["6", "android"]);
      assert.deepEqual(unreadable(texts), []);
    });

    for (const [name, [width, clicks, pointedAt]] of Object.entries(scenes)) {
      await test(`${forcedColors}: every level, learner, bar and word shows, for ${name}`, async () => {
        await tab.resize(width, screen);
        await tab.visit({ forcedColors });
        for (const selector of clicks) await tab.click(selector);
        await tab.hover(pointedAt);
        await expectAllToShow(await photograph(tab));
      });
    }
  }
});
