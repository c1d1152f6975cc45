#!/usr/bin/env node
// A high-contrast theme repaints the page, so this goes by its pixels. A page test can't set one.
import assert from "node:assert/strict";
import { inChromium } from "./chromium.mjs";

// Takes a picture of the window, which code in the page can then read by `pixelsIn(box)`.
async function takePicture(tab) {
  const { data } = await tab.send("Page.captureScreenshot");
  await tab.run(async (data) => {
    const image = await createImageBitmap(new Blob([Uint8Array.from(atob(data), (it) => it.charCodeAt(0))]));
    const context = new OffscreenCanvas(image.width, image.height).getContext("2d", { willReadFrequently: true });
    context.drawImage(image, 0, 0);
    window.pixelsIn = ({ x, y, width, height }) => {
      const bytes = context.getImageData(x, y, width, height).data;
      return Array.from({ length: bytes.length / 4 }, (_, at) => [...bytes.slice(4 * at, 4 * at + 3)]);
    };
  }, data);
}

// Runs in the page. Words can be read if a band through their middle has WCAG's contrast of 4.5.
function findUnreadableWords(selector) {
  const linear = (part) => part <= 10 ? part / 3294 : ((part / 255 + 0.055) / 1.055) ** 2.4;
  const light = ([r, g, b]) => 0.2126 * linear(r) + 0.7152 * linear(g) + 0.0722 * linear(b) + 0.05;
  const texts = [...document.querySelectorAll(selector)].flatMap((it) => [...it.childNodes])
    .filter((node) => node instanceof Text && /[\w✓✗★]/.test(node.data));
  if (texts.length === 0) throw Error(`there are no words in ${selector}`);
  return texts.filter((text) => {
    const range = new Range();
    range.selectNode(text);
    const { x, y, width, height } = range.getClientRects()[0];
    const lights = pixelsIn({ x: x + 0.1 * width, y: y + 0.4 * height, width: 0.8 * width, height: 0.3 * height }).map(light);
    return Math.max(...lights) / Math.min(...lights) < 4.5;
  }).map((text) => text.data);
}

// Runs in the page, and gives the words of the cards whose color is far from the first card's.
function findCardsThatStandOut() {
  const cards = [...document.querySelectorAll(".slip")];
  const colorOf = (card) => {
    const box = card.getBoundingClientRect();
    return pixelsIn({ x: box.right - 40, y: box.y + box.height / 2, width: 1, height: 1 })[0];
  };

  const plain = colorOf(cards[0]);
  return cards.filter((card) => colorOf(card).some((part, at) => Math.abs(part - plain[at]) > 100))
    .map((card) => card.querySelector(".words").innerText.trim());
}

await inChromium(async (openTab) => {
  const tab = await openTab();
  await tab.send("Emulation.setDeviceMetricsOverride", { width: 1280, height: 2000, deviceScaleFactor: 1, mobile: false });
  for (const label of ["Send Pim out", "Next morning"]) await tab.click(label);
  const faults = [];
  for (const scheme of ["dark", "light"]) {
    const features = { "forced-colors": "active", "prefers-color-scheme": scheme, "prefers-reduced-motion": "reduce" };
    await tab.send("Emulation.setEmulatedMedia", { features: Object.entries(features).map(([name, value]) => ({ name, value })) });
    await takePicture(tab);
    assert.deepEqual(await tab.texts(".absurd mark"), ["Hand over the bowl", "Borrow the butter", "Borrow the butter"]);
    for (const words of await tab.run(findUnreadableWords, "mark")) faults.push(`${scheme}: can't read “${words}”`);
    const standing = (await tab.run(findCardsThatStandOut)).join(", ");
    if (standing !== "Hand over the bowl, Borrow the butter") faults.push(`${scheme}: what stands out is “${standing}”`);
  }

  assert.deepEqual(faults, []);
});
