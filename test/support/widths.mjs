// The fonts and widths that the page has to fit. A script tries the ends of each layout, and every
// 160th width in between. To try more, give it a smaller step, as in `test/fit.mjs 1`.
import assert from "node:assert/strict";

const step = Number(process.argv[2] ?? 160);
const narrowest = { 16: 320, 20: 360 };
const widest = 1920;

// Where the layout changes, in ems: for a phone, the cards, one column or two, the tightest tiles,
// and the changes' tight columns, which end where the loads go beside the grid.
const breaks = [43.75, 48, 54, 65.625, 70, 79.5];

export const fonts = [16, 20];

const nearBreaks = (font, by) => breaks.map((ems) => Math.floor(ems * font) + by);

export const tightestWidths = (font) => [narrowest[font], ...nearBreaks(font, 1)];

// A scrollbar takes room, so only the widest of each layout is also tried without one.
function windowsFor(font) {
  const widths = [-1, 0, 1].flatMap((by) => nearBreaks(font, by));
  for (let width = narrowest[font]; width < widest; width += step) widths.push(width);
  return [
    ...widths.map((width) => ({ width, hasScrollbar: true })),
    ...[...nearBreaks(font, 0), widest].map((width) => ({ width, hasScrollbar: false })),
  ];
}

// Each of `checks` is a function to run in the page, and its arguments. A failure lists each problem
// once, with the widths that have it.
export async function expectNoneAtAnyWidth(tab, font, ...checks) {
  const problems = {};
  for (const { width, hasScrollbar } of windowsFor(font)) {
    await tab.resize(width, { hasScrollbar });
    const room = await tab.run(() => document.documentElement.clientWidth);
    assert.equal(room < width, hasScrollbar);
    const found = await Promise.all(checks.map((check) => tab.run(...check)));
    for (const problem of new Set(found.flat())) {
      problems[problem] = `${problems[problem] ?? "at"} ${width}`;
    }
  }

  assert.deepEqual(problems, {});
}
