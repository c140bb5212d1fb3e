#!/usr/bin/env node
// A carving outlasts a browser that's killed just after it. A page test can't kill its browser, so
// this drives Chromium itself, against the built site.
import { setTimeout as sleep } from "node:timers/promises";
import { visitAndKill, withProfile } from "./support/browser.mjs";

await withProfile(async profile => {
  await visitAndKill(profile, async ({ click }) => {
    // Chromium writes its first change to local storage after five seconds, and delays later ones.
    await click("Print the 6 waiting");
    await sleep(8000);
    await click("Carve for pass 5…");
    await click("Carve the block");
    await sleep(4000);
  });

  // These twelve are waiting only if the block is still carved for pass 5.
  await visitAndKill(profile, ({ click }) => click("Print the 12 waiting"));
});
