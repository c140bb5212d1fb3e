#!/usr/bin/env node
// The largest run's certificates print on 200 pages. This takes over a minute, so run it by hand:
//     stet build && SITE=site/tmp/site slow/every_certificate.mjs
import assert from "node:assert/strict";
import { largestRun } from "../test/support/backups.mjs";
import { pagesOf, withCertificates } from "../test/support/printing.mjs";

await withCertificates(largestRun, async page => assert.equal(await pagesOf(page, "Letter"), 200));
