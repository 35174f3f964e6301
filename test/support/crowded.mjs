import assert from "node:assert/strict";

// The easiest scoring gives the longest figures and lists of names, and a limit of 0 marks everyone
// as over. With `onlyIn`, the rest of the team is away. `path` is the folder to select.
export async function openCrowded(tab, { seed, onlyIn, limit = 0, path, font, forcedColors }) {
  const saved = { seed, schedule: {}, scoring: { half_life: 360, bar: 1 }, max_workload: limit };
  await tab.visit({ saved });
  const team = await tab.texts(".pairs thead th");
  const away = onlyIn ? team.filter((person) => !onlyIn.includes(person)) : [];
  saved.schedule.absences = away.map((person) => ({ person, week: "jul_26" }));
  await tab.visit({ saved, font, forcedColors });
  assert.equal((await tab.texts(".calendar input:checked")).length, away.length);
  if (path) await tab.clickOnMap(path);
}

// The same, with as many changes as a page of the table can show.
export async function openFullestTables(tab, scene) {
  await openCrowded(tab, scene);
  await tab.choose(".changes select:has([value='100'])", "100");
  const [summary] = await tab.texts(".changes hgroup p");
  const changeCount = parseInt(summary.replace(",", ""));
  assert.equal((await tab.texts(".changes tbody tr")).length, Math.min(changeCount, 100));
}
