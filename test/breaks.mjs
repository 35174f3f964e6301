#!/usr/bin/env node
// The style sheets have to break at just the widths that the checks of what fits are tried at.
import assert from "node:assert/strict";
import { readdirSync, readFileSync } from "node:fs";
import { test } from "node:test";
import { breaks } from "./support/widths.mjs";

const site = new URL("../site/", import.meta.url);
const views = readdirSync(new URL("src/views", site)).filter((name) => /\.(css|stet)$/.test(name));
const sources = ["style.css", ...views.map((name) => `src/views/${name}`)]
  .map((path) => readFileSync(new URL(path, site), "utf8"));

test("every media query's widths are listed in widths.mjs, and every listed one is used", () => {
  const queries = sources.flatMap((text) => text.match(/@media [^{]*|"\((min|max)-width[^"]*/g) ?? []);
  const used = queries.flatMap((query) => query.match(/[\d.]+[a-z]+/g) ?? []);
  assert.deepEqual(new Set(used), new Set(Object.values(breaks).map((ems) => `${ems}em`)));
});
