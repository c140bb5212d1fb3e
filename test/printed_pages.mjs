#!/usr/bin/env node
// Each certificate takes just one page of A4 or Letter. A page test isn't split into sheets of
// paper, so this has Chromium print the built site.
import assert from "node:assert/strict";
import { choose, largestRun, pagesOf, withCertificates } from "./support/printing.mjs";

const smallRun = { edition_size: 7, artists_proofs: 2, printers_proofs: 1, sheetCount: 12, passCount: 5 };

await withCertificates(smallRun, async page => {
  for (const paper of ["A4", "Letter"]) assert.equal(await pagesOf(page, paper), 11);
});

await withCertificates(largestRun, async page => {
  await choose(page, 200);
  for (const paper of ["A4", "Letter"]) assert.equal(await pagesOf(page, paper), 1);
});
