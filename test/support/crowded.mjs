import assert from "node:assert/strict";

// The easiest scoring and a limit of 0 give the longest figures and lists of names, and mark
// everyone as over.
export async function openCrowded(tab, { font, seed, isAllAway, path, forcedColors }) {
  const plan = { seed, schedule: {}, scoring: { half_life: 360, bar: 1 }, max_workload: 0 };
  await tab.visit({ plan });
  const away = isAllAway ? await tab.texts(".pairs thead th") : [];
  plan.schedule.absences = away.map((person) => ({ person, week: "jul_26" }));
  await tab.visit({ plan, font, forcedColors });
  assert.equal((await tab.texts(".planner input:checked")).length, away.length);
  if (path) await tab.click(`.treemap [aria-label='${path}']`);
}
