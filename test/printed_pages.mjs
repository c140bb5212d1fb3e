#!/usr/bin/env node
// Each certificate takes just one page of A4 or Letter. A page test isn't split into sheets of
// paper, so this has Chromium print the built site.
import assert from "node:assert/strict";
import { largestRun } from "./support/backups.mjs";
import { visitAndKill, withProfile } from "./support/browser.mjs";
import { choose, pagesOf, withCertificates } from "./support/printing.mjs";

const smallRun = { edition_size: 7, artists_proofs: 2, printers_proofs: 1, sheetCount: 12, passCount: 5 };

await withCertificates(smallRun, async page => {
  for (const paper of ["A4", "Letter"]) assert.equal(await pagesOf(page, paper), 11);
});

await withCertificates(largestRun, async page => {
  await choose(page, 200);
  for (const paper of ["A4", "Letter"]) assert.equal(await pagesOf(page, paper), 1);
});

// Harbor Light takes as many pages as ever, while the notice of a refused entry is showing.
await withProfile(profile => visitAndKill(profile, async page => {
  const onBoth = async () => [await pagesOf(page, "A4"), await pagesOf(page, "Letter")];

  await page.click("Board");
  await page.type("Right, mm", "0.9mm");
  await page.pressTab();
  for (const label of ["Your prints", "Harbor Light (numbered)", "Certificates"]) await page.click(label);
  assert.deepEqual(await onBoth(), [8, 8]);
  await choose(page, 1);
  assert.deepEqual(await onBoth(), [1, 1]);

  await page.click("Edition");
  const recordPages = await onBoth();
  await page.click("Dismiss");
  assert.deepEqual(recordPages, await onBoth());
}));
