#!/usr/bin/env node
// Undo goes back just as far as each dialog promises, even when another tab took the steps.
import assert from "node:assert/strict";
import { inChromium } from "./chromium.mjs";

const mostCards = Number(process.argv[2] ?? 3);

const shows = (tab, cards) =>
  tab.waitFor((cards) => parseInt(document.querySelector(".card-count").textContent) === cards, cards);

// Undo isn't endless, so a dialog that names no limit promises too much.
async function promisedSteps(tab, item) {
  await tab.click("More");
  await tab.click(item);
  await tab.waitFor(() => Boolean(document.querySelector("dialog[open]")));
  const [words] = await tab.texts("dialog");
  await tab.click("Cancel");
  await tab.waitFor(() => !document.querySelector("dialog[open]"));
  return Number(words.match(/last ([\d,]+) steps/)?.[1].replace(",", "") ?? Infinity);
}

await inChromium(async (openTab) => {
  const [one, two] = [await openTab(), await openTab()];
  for (const card of ["Knock", "Lend a hand"]) await one.click(card);
  await shows(one, 9);
  const mine = await one.texts(".slip");
  for (const item of ["Go back to the first draft", "Clear all the cards", "Copy the baker’s own errand"]) {
    assert.equal(await promisedSteps(one, item), 1000, item);
  }

  // The first step clears my errand, and the other tab takes 999 more.
  for (const label of ["More", "Clear all the cards", "Clear them"]) await one.click(label);
  const sizes = [9, 0];
  await shows(two, 0);
  while (sizes.length <= 1000) {
    const isFull = sizes.at(-1) === mostCards;
    await two.click(isFull ? "Remove" : "Never mind");
    sizes.push(sizes.at(-1) + (isFull ? -1 : 1));
    await shows(one, sizes.at(-1));
  }

  for (const cards of sizes.slice(0, -1).reverse()) {
    await one.click("Undo");
    await shows(one, cards);
  }

  assert.deepEqual(await one.texts(".slip"), mine);
  assert.deepEqual(await one.texts("[aria-label=Undo]:enabled"), []);
  await shows(two, 9);
});
