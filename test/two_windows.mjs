#!/usr/bin/env node
// Two windows that save at nearly the same time both keep their changes. A page test's tabs take
// turns, so this has two windows of Chromium race each other.
import assert from "node:assert/strict";
import { setTimeout as sleep } from "node:timers/promises";
import { backup, largestRun, openBackup } from "./support/backups.mjs";
import { visitAndKill, withProfile } from "./support/browser.mjs";

const press = label => `[...document.querySelectorAll("button")].find(it => it.textContent === "${label}").click()`;
const shows = text => `document.body.innerText.includes("${text}")`;
const hasSheets = count => `document.querySelectorAll(".sheet-card").length === ${count}`;

// Has one window run some code, and another run its own `gap` milliseconds later.
function race([one, oneCode], [other, otherCode], gap) {
  const start = Date.now() + 500;
  const at = (time, code) => `while (Date.now() < ${time}); ${code}`;
  return Promise.all([one.run(at(start, oneCode)), other.run(at(start + gap, otherCode))]);
}

async function expectInBoth(windows, condition) {
  for (const it of windows) await it.until(condition);
  await sleep(1000);
  for (const it of windows) assert.equal(await it.run(condition), true);
}

await withProfile(profile => visitAndKill(profile, async one => {
  await one.click("Board");
  const other = await one.openAnother();
  await other.click("Board");
  let sheetCount = 16;

  // Each entry takes sheet 1 out of the edition, or lets it back in.
  async function raceEntry(entry, gap) {
    await one.type("Right, mm", entry);
    await race([one, "document.activeElement.blur()"], [other, press("Add a sheet")], gap);
    sheetCount += 1;
    const verdict = entry === "0.9" ? "Out of the edition" : "Good so far";
    await expectInBoth([one, other], `${hasSheets(sheetCount)} && ${shows(verdict)}`);
  }

  await raceEntry("0.9", 0);
  await raceEntry("0.1", 100);

  for (let count = 1; count <= 8; count += 1) {
    await openBackup(one, backup({ ...largestRun, title: `Moth ${count}` }));
    await one.until(`document.querySelector("h1").textContent === "Moth ${count}"`);
  }
  for (const label of ["Your prints", "Heron at Dusk (pass 4 of 5)", "Print the 6 waiting"]) await one.click(label);
  await other.until(shows("None waiting"));

  await raceEntry("0.9", 100);
  await raceEntry("0.1", 0);

  await one.click("Carve for pass 5…");
  await race([one, press("Carve the block")], [other, press("Add a sheet")], 50);
  await expectInBoth([one, other], `${hasSheets(sheetCount + 1)} && ${shows("Blue black")} && ${shows("12 waiting")}`);

  await sleep(4000);
  await expectInBoth([one, other], `!${shows("lost")}`);
}));
