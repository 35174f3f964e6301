// Drives the built site in Chromium, for what a page test can't do: change the browser's font size,
// give the window a scrollbar, force colors, refuse the clipboard, and read pixels.
import { spawn } from "node:child_process";
import { once } from "node:events";
import { mkdtemp, readFile, rm } from "node:fs/promises";
import { createServer } from "node:http";
import { tmpdir } from "node:os";
import { extname, join } from "node:path";

const contentTypes = { ".html": "text/html", ".js": "text/javascript", ".svg": "image/svg+xml" };

function serve(site) {
  return createServer(async (request, response) => {
    const path = request.url === "/" ? "/index.html" : new URL(request.url, "http://site").pathname;
    const body = await readFile(join(site, path)).catch(() => null);
    response.writeHead(body ? 200 : 404, { "content-type": contentTypes[extname(path)] ?? "" });
    response.end(body);
  }).listen(0, "127.0.0.1");
}

// Returns a function that sends one command of the DevTools protocol, and waits for its answer.
function connect(browser) {
  const waiting = new Map();
  let lastId = 0, unread = "";
  browser.stdio[4].setEncoding("utf8").on("data", (text) => {
    const messages = (unread + text).split("\0");
    unread = messages.pop();
    for (const { id, result, error } of messages.map((message) => JSON.parse(message))) {
      if (error) waiting.get(id).reject(new Error(error.message));
      else waiting.get(id)?.resolve(result);
      waiting.delete(id);
    }
  });

  browser.on("exit", () => waiting.forEach(({ reject }) => reject(new Error("Chromium ended"))));
  return (method, params = {}, sessionId) => new Promise((resolve, reject) => {
    waiting.set(++lastId, { resolve, reject });
    browser.stdio[3].write(JSON.stringify({ id: lastId, method, params, sessionId }) + "\0");
  });
}

class Tab {
  constructor(send, address) {
    this.send = send;
    this.address = address;
  }

  // Calls a function in the page, where it sees only its arguments.
  async run(code, ...values) {
    const expression = `(${code})(...${JSON.stringify(values)})`;
    const { result, exceptionDetails } =
      await this.send("Runtime.evaluate", { expression, awaitPromise: true, returnByValue: true });
    if (exceptionDetails) throw new Error(exceptionDetails.exception.description);
    return result.value;
  }

  // Waits until the page has been drawn, and its transitions are over.
  settle() {
    return this.run(async () => {
      await new Promise(requestAnimationFrame);
      await new Promise(requestAnimationFrame);
      for (const animation of document.getAnimations()) {
        if (animation instanceof CSSTransition) animation.finish();
      }
    });
  }

  // Opens the page with these saved choices, or as on a first visit. `font` is the browser's font
  // size, and `forcedColors` is "light" or "dark".
  async visit({ saved, font = 16, forcedColors } = {}) {
    await this.send("Page.setFontSizes", { fontSizes: { standard: font } });
    await this.send("Emulation.setEmulatedMedia", { features: [
      { name: "forced-colors", value: forcedColors ? "active" : "none" },
      { name: "prefers-color-scheme", value: forcedColors ?? "light" },
    ] });

    await this.send("Page.navigate", { url: `${this.address}/icon.svg` });
    await this.run((choices) => {
      localStorage.clear();
      if (choices) localStorage.plan = JSON.stringify(choices);
    }, saved);

    await this.send("Page.navigate", { url: this.address });
    await this.run(async () => {
      while (!document.querySelector(".tile")) {
        if (performance.now() > 60_000) throw new Error("the map was never drawn");
        await new Promise(requestAnimationFrame);
      }
    });

    await this.settle();
  }

  // A scrollbar takes 15 pixels of the width, though media queries still count them.
  async resize(width, { height = 800, hasScrollbar = true, pixelRatio = 1 } = {}) {
    await this.send("Emulation.setScrollbarsHidden", { hidden: !hasScrollbar });
    await this.send("Emulation.setDeviceMetricsOverride",
      { width, height, deviceScaleFactor: pixelRatio, mobile: false });
    await this.settle();
  }

  async click(selector) {
    await this.run((target) => document.querySelector(target).click(), selector);
    await this.settle();
  }

  clickOnMap(path) {
    return this.click(`.treemap [aria-label='${path}']`);
  }

  // Clicks the button or the checkbox that has this label.
  async press(label) {
    await this.run((name) => [...document.querySelectorAll("button, input")]
      .find((it) => (it.ariaLabel ?? it.textContent.trim()) === name).click(), label);
    await this.settle();
  }

  async choose(selector, option) {
    await this.run((target, value) => {
      const select = Object.assign(document.querySelector(target), { value });
      for (const type of ["input", "change"]) select.dispatchEvent(new Event(type, { bubbles: true }));
    }, selector, option);
    await this.settle();
  }

  // Applies an element's :hover styles, without its tip, which would soon open over its neighbors.
  async hover(selector) {
    await this.run((target) => document.querySelector(target).removeAttribute("data-tip"), selector);
    await this.send("DOM.enable");
    await this.send("CSS.enable");
    const { root } = await this.send("DOM.getDocument");
    const { nodeId } = await this.send("DOM.querySelector", { nodeId: root.nodeId, selector });
    await this.send("CSS.forcePseudoState", { nodeId, forcedPseudoClasses: ["hover"] });
    await this.settle();
  }

  saved() {
    return this.run(() => JSON.parse(localStorage.plan));
  }

  texts(selector) {
    return this.run(
      (target) => [...document.querySelectorAll(target)].map((it) => it.textContent.trim()),
      selector,
    );
  }
}

// Serves the site that SITE names, and gives `use` a tab.
export async function withTab(use) {
  const profile = await mkdtemp(join(tmpdir(), "chromium-"));
  const server = serve(process.env.SITE);
  await once(server, "listening");

  // Chromium won't start with its sandbox as root.
  const isUnsandboxed = process.getuid() === 0 || process.env.STET_NO_BROWSER_SANDBOX;
  const browser = spawn(
    process.env.CHROME_PATH || "chromium",
    ["--headless", "--remote-debugging-pipe", `--user-data-dir=${profile}`]
      .concat(isUnsandboxed ? ["--no-sandbox"] : []),
    { stdio: ["ignore", "ignore", "ignore", "pipe", "pipe"] },
  );

  const ended = once(browser, "exit");
  try {
    const send = connect(browser);
    const { targetId } = await send("Target.createTarget", { url: "about:blank" });
    const { sessionId } = await send("Target.attachToTarget", { targetId, flatten: true });
    const address = `http://127.0.0.1:${server.address().port}`;
    await use(new Tab((method, params) => send(method, params, sessionId), address));
  } finally {
    browser.kill();
    await ended;
    server.close();
    await rm(profile, { recursive: true, force: true, maxRetries: 5 });
  }
}
