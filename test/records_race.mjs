#!/usr/bin/env node
// One tab puts its records back just as another saves. A page test's tabs take turns, so they'd
// never overlap like this.
import assert from "node:assert/strict";
import { inChromium } from "./chromium.mjs";

const hasRecord = (tab) => tab.waitFor(() => document.querySelector(".round i").innerText === "Record: 38 cards");

async function reloadWith(tab, saved) {
  await tab.run((saved) => {
    localStorage.setItem("rounds", saved);
    window.isLeaving = true;
    location.reload();
  }, saved);
  await tab.waitFor(() => !window.isLeaving && Boolean(document.querySelector("#desk")));
}

await inChromium(async (openTab) => {
  const [one, two] = [await openTab(), await openTab()];
  await reloadWith(one, `{"last_chosen":1,"records":{"fewest":[[1,38]]}}`);
  for (let turn = 0; turn < 15; turn++) {
    for (const [button, round, hasNotice] of [["Send Pim out", 1, false], ["Next round", 2, true]]) {
      await reloadWith(two, "damaged");
      await two.click(button);
      await two.waitFor(() => localStorage.getItem("rounds").includes("[[1,38]]"));
      const saved = JSON.parse(await two.run(() => localStorage.getItem("rounds")));
      assert.deepEqual([button, saved.last_chosen, saved.was_damaged], [button, round, hasNotice]);
      await hasRecord(one);
    }
  }
});
