// The fonts and the windows that the page has to fit, for every test/fit-*.mjs. A script tries the
// ends of each layout, some usual widths, and every 160th width. To try more, give it a smaller
// step, as in `test/fit-tables.mjs 1`.
import assert from "node:assert/strict";

const step = Number(process.argv[2] ?? 160);
const narrowest = { 16: 320, 20: 360 };
const widest = 1920;
const usualWidths = [375, 390, 900, 1060, 1080, 1100, 1150, 1280, 1440];

export const fonts = [16, 20];

// The widths at which the layout changes, in ems. Each is named for what ends there.
export const breaks = {
  phone: 43.75,
  changesAsCards: 48,
  tightChangesOnTablet: 54,
  oneColumn: 65.625,
  tightTiles: 70,
  tightChangesOnLaptop: 79.5,  // From here, the loads are beside the grid.
};

// Some layouts include their break and some stop short of it, so this takes pixels to either side.
const nearBreaks = (font, ...offsets) =>
  Object.values(breaks).flatMap((ems) => offsets.map((offset) => Math.floor(ems * font) + offset));

const windows = (widths, hasScrollbar) => widths.map((width) => ({ width, hasScrollbar }));

function widthsFrom(first, gap) {
  const widths = [];
  for (let width = first; width < widest; width += gap) widths.push(width);
  return widths;
}

const withScrollbar = (font) =>
  windows([...nearBreaks(font, -1, 0, 1), ...widthsFrom(narrowest[font], step)], true);

const withoutScrollbar = (font) =>
  windows([narrowest[font], ...nearBreaks(font, -1, 0, 1), ...usualWidths, widest], false);

export const allWindows = (font) => [...withScrollbar(font), ...withoutScrollbar(font)];

// The narrowest of each layout, for a check that's repeated too often to take all of the windows.
export const tightestWindows = (font, hasScrollbar) =>
  windows([narrowest[font], ...nearBreaks(font, 0, 1)], hasScrollbar);

// Every 40th width too, halfway between the round ones that a smaller step would try.
export const sweptWindows = (font) =>
  [...withoutScrollbar(font), ...windows(widthsFrom(narrowest[font] + 20, 40), false)];

// Each of `checks` is a function to run in the page, and its arguments. A failure lists each problem
// once, with the widths that have it.
export async function expectNoneIn(tab, windowsToTry, ...checks) {
  const problems = {};
  for (const { width, hasScrollbar } of windowsToTry) {
    await tab.resize(width, { hasScrollbar });
    const room = await tab.run(() => document.documentElement.clientWidth);
    assert.equal(room < width, hasScrollbar);
    const found = await Promise.all(checks.map((check) => tab.run(...check)));
    for (const problem of new Set(found.flat())) {
      problems[problem] = `${problems[problem] ?? "at"} ${width}`;
    }
  }

  assert.deepEqual(problems, {});
}
