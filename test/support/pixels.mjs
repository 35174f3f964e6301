// Reads how things look from a picture of the page, since forced colors override its styles.

// Takes a picture, and returns a function that describes each visible match of a selector:
// - `ground` is the commonest color in its box.
// - `contrast` is the highest that any pixel in its box has with `ground`.
// With `isText`, there's one for each piece of text directly in the matches, in place of their boxes.
export async function photograph(tab) {
  const { cssContentSize } = await tab.send("Page.getLayoutMetrics");
  const { data } = await tab.send("Page.captureScreenshot", {
    clip: { ...cssContentSize, scale: 1 }, captureBeyondViewport: true, optimizeForSpeed: true,
  });

  await tab.run(async (png) => {
    const bitmap = await createImageBitmap(new Blob([Uint8Array.from(atob(png), (c) => c.charCodeAt())]));
    const canvas = new OffscreenCanvas(bitmap.width, bitmap.height);
    window.picture = canvas.getContext("2d", { willReadFrequently: true });
    window.picture.drawImage(bitmap, 0, 0);
  }, data);

  return (selector, { isText = false } = {}) => tab.run(describe, selector, isText);
}

// This runs in the page.
function describe(selector, isText) {
  function colorsIn(box) {
    const area = [box.x + scrollX, box.y + scrollY, box.width, box.height];
    const { data } = window.picture.getImageData(...area.map((it) => Math.round(it * devicePixelRatio)));
    const counts = new Map();
    for (const color of new Uint32Array(data.buffer)) counts.set(color, (counts.get(color) ?? 0) + 1);
    return [...counts].sort((a, b) => b[1] - a[1])
      .map(([color]) => [color & 255, (color >> 8) & 255, (color >> 16) & 255]);
  }

  // These are WCAG's formulas.
  function contrast(...pair) {
    const linear = (part) => (part <= 10 ? part / 3294.6 : ((part / 255 + 0.055) / 1.055) ** 2.4);
    const light = pair.map(([r, g, b]) => 0.2126 * linear(r) + 0.7152 * linear(g) + 0.0722 * linear(b));
    return (Math.max(...light) + 0.05) / (Math.min(...light) + 0.05);
  }

  function boxOf(node) {
    if (!isText) return node.getBoundingClientRect();
    const range = new Range();
    range.selectNode(node);
    return range.getBoundingClientRect();
  }

  const matches = [...document.querySelectorAll(selector)].filter((it) => it.checkVisibility());
  const texts = matches.flatMap((it) => [...it.childNodes])
    .filter((it) => it instanceof Text && it.data.trim());
  const nodes = (isText ? texts : matches).filter((it) => boxOf(it).width > 1 && boxOf(it).height > 1);
  if (nodes.length === 0) throw new Error(`nothing shows for ${selector}`);
  return nodes.map((node) => {
    const colors = colorsIn(boxOf(node));
    return {
      name: node.textContent.trim() || node.outerHTML,
      ground: colors[0].join(),
      contrast: Math.max(...colors.map((color) => contrast(color, colors[0]))),
    };
  });
}
