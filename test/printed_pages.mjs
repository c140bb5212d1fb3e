#!/usr/bin/env node
// Each certificate takes just one page of A4 or Letter. A page test isn't split into sheets of
// paper, so this has Chromium print the built site.
import assert from "node:assert/strict";
import { largestRun, withCertificates } from "./support/printing.mjs";

const smallRun = { edition_size: 7, artists_proofs: 2, printers_proofs: 1, sheetCount: 12, passCount: 5 };

await withCertificates(smallRun, async ({ pagesOf }) => {
  for (const paper of ["A4", "Letter"]) assert.equal(await pagesOf(paper), 11);
});

await withCertificates(largestRun, async ({ choose, pagesOf }) => {
  await choose(200);
  for (const paper of ["A4", "Letter"]) assert.equal(await pagesOf(paper), 1);
});
