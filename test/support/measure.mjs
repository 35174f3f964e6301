// Each of these runs in the page, and lists what's cut off or crowded there.

// A box that's one pixel wide is only there for screen readers.
export function overflowing(selector) {
  return [...document.querySelectorAll(`html, ${selector}`)]
    .filter((it) => it.scrollWidth > it.clientWidth && it.clientWidth > 1)
    .map((it) => `${it.closest("section")?.ariaLabel ?? "The page"}: a ${it.localName} overflows`);
}

// Neither table scrolls sideways, and no cell is too narrow for what it holds.
export const cutFigures = [overflowing, ".loads, .changes, :is(.loads, .changes) :is(div, td, td > span)"];

// The headings that can't be clicked to sort. Up to `widestCards`, the changes have none.
export function hiddenHeadings(widestCards) {
  const tables = innerWidth > widestCards ? ".loads, .changes" : ".loads";
  return [...document.querySelectorAll(`:is(${tables}) th button`)].filter((button) => {
    button.scrollIntoView({ block: "center", behavior: "instant" });
    const { x, y, width, height } = button.getBoundingClientRect();
    return !button.contains(document.elementFromPoint(x + width / 2, y + height / 2));
  }).map((button) => `${button.textContent} is hidden`);
}

// A name gets an ellipsis when it's a fraction of a pixel too wide, which scrollWidth rounds away.
export function cutNames() {
  const isWithin = (inner, outer, slack) => inner.left >= outer.left - slack
    && inner.right <= outer.right + slack && inner.top >= outer.top && inner.bottom <= outer.bottom;
  const overlaps = (a, b) => a.left < b.right && b.left < a.right && a.top < b.bottom && b.top < a.bottom;

  return [...document.querySelectorAll(".treemap b, .suggested")].filter((name) => {
    const range = new Range();
    range.selectNodeContents(name);
    const [text, box] = [range, name].map((it) => it.getBoundingClientRect());
    const room = name.closest(".tile, .group").getBoundingClientRect();
    const folder = name.closest("button").querySelector("b");
    return text.width > box.width + 0.02 || !isWithin(box, room, 0) || !isWithin(text, room, 0.02)
      || (name !== folder && overlaps(box, folder.getBoundingClientRect()));
  }).map((name) => `${name.closest("button").ariaLabel} cuts off ${name.textContent}`);
}

// Each of a row's figures has to be inside its own column, and `ems` or more from the next.
export function crowdedFigures(selector, ems = 1 / 3) {
  const figures = [...document.querySelectorAll(selector)].filter((it) => it.textContent).map((it) => {
    const range = new Range();
    range.selectNodeContents(it);
    const { cellIndex } = it.closest("td, th");
    const column = it.closest("table").rows[0].cells[cellIndex].getBoundingClientRect();
    const gap = ems * parseFloat(getComputedStyle(it).fontSize);
    return { text: it.textContent, box: range.getBoundingClientRect(), row: it.closest("tr"), column, gap };
  });

  return figures.filter(({ box, row, column, gap }, index) => {
    const next = figures[index + 1];
    const { top, bottom } = row.getBoundingClientRect();
    return box.left < column.left || box.right > column.right || box.top < top || box.bottom > bottom
      || (next?.row === row && next.box.left - box.right < gap);
  }).map(({ text }) => `${text} is crowded`);
}

// The parts of the bar under the map that are out of the window, or under the notice.
export function hiddenAnswer() {
  const notice = document.querySelector(".toast").getBoundingClientRect();
  return [...document.querySelectorAll(".selection :is(button, p)")].filter((part) => {
    const { left, right, top, bottom } = part.getBoundingClientRect();
    return left < 0 || top < 0 || right > document.documentElement.clientWidth || bottom > innerHeight
      || (left < notice.right && right > notice.left && top < notice.bottom && bottom > notice.top);
  }).map((part) => part.textContent);
}
