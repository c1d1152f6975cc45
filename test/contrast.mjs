#!/usr/bin/env node
// A high-contrast theme repaints the page, so this goes by its pixels. A page test can't set one.
import assert from "node:assert/strict";
import { inChromium } from "./chromium.mjs";

// Takes a picture of the window, which code in the page can then read by `pixelsIn(box)`.
async function takePicture(tab) {
  const { data } = await tab.send("Page.captureScreenshot");
  await tab.run(async (data) => {
    const image = await createImageBitmap(new Blob([Uint8Array.from(atob(data), (it) => it.charCodeAt(0))]));
    const context = new OffscreenCanvas(image.width, image.height).getContext("2d", { willReadFrequently: true });
    context.drawImage(image, 0, 0);
    window.pixelsIn = ({ x, y, width, height }) => {
      const bytes = context.getImageData(x, y, width, height).data;
      return Array.from({ length: bytes.length / 4 }, (_, at) => [...bytes.slice(4 * at, 4 * at + 3)]);
    };
  }, data);
}

// Runs in the page. Words can be read if a band through their middle has WCAG's contrast of 4.5.
function findUnreadableWords() {
  const linear = (part) => part <= 10 ? part / 3294 : ((part / 255 + 0.055) / 1.055) ** 2.4;
  const light = ([r, g, b]) => 0.2126 * linear(r) + 0.7152 * linear(g) + 0.0722 * linear(b) + 0.05;
  const texts = [...document.querySelectorAll("main :not(.sr-only, :disabled, :disabled *)")]
    .filter((it) => it.checkVisibility())
    .flatMap((it) => [...it.childNodes])
    .filter((node) => node instanceof Text && /[\w✓✗★]/.test(node.data));
  if (texts.length === 0) throw Error("the page has no words");
  return texts.filter((text) => {
    const range = new Range();
    range.selectNode(text);
    const [{ x, y, width, height }] = [...range.getClientRects()].sort((a, b) => b.width - a.width);
    const band = { x: x + 0.1 * width, y: y + 0.4 * height, width: 0.8 * width, height: 0.3 * height };
    const lights = pixelsIn(band).map(light);
    return Math.max(...lights) / Math.min(...lights) < 4.5;
  }).map((text) => text.data);
}

// Runs in the page, and gives the words of each card whose color is far from the desk's.
function findCardsThatStandOut() {
  const colorAt = (x, y) => pixelsIn({ x, y, width: 1, height: 1 })[0];
  const desk = colorAt(2, 2);
  return [...document.querySelectorAll(".slip")].filter((card) => {
    const box = card.getBoundingClientRect();
    return colorAt(box.right - 40, box.y + box.height / 2).some((part, at) => Math.abs(part - desk[at]) > 100);
  }).map((card) => card.querySelector(".words").innerText.trim());
}

// In both themes, every word on the page can be read, and just these cards stand out on the desk.
async function checkThemes(tab, culprits) {
  for (const scheme of ["dark", "light"]) {
    const media = { "forced-colors": "active", "prefers-color-scheme": scheme, "prefers-reduced-motion": "reduce" };
    const features = Object.entries(media).map(([name, value]) => ({ name, value }));
    await tab.send("Emulation.setEmulatedMedia", { features });
    await tab.waitFor(() => document.getAnimations().length === 0);
    await takePicture(tab);
    const [unreadable, standOut] = [await tab.run(findUnreadableWords), await tab.run(findCardsThatStandOut)];
    assert.deepEqual({ scheme, unreadable, standOut }, { scheme, unreadable: [], standOut: culprits });
  }
}

await inChromium(async (openTab) => {
  const tab = await openTab();
  await tab.send("Emulation.setDeviceMetricsOverride", { width: 1280, height: 2400, deviceScaleFactor: 1, mobile: false });
  await checkThemes(tab, []);
  await tab.click("Send Pim out");
  await checkThemes(tab, []);

  const culprits = ["Hand over the bowl", "Borrow the butter"];
  await tab.click("Next morning");
  await checkThemes(tab, culprits);
  assert.deepEqual(await tab.texts(".absurd mark"), [...culprits, "Borrow the butter"]);
  await tab.click("Find this card");
  await checkThemes(tab, culprits);

  // The strip is out of date, and then an empty group is to blame.
  await tab.click("Try these until one works");
  await checkThemes(tab, []);
  await tab.click("Send him again");
  await checkThemes(tab, ["Hand over the bowl", "Try these until one works"]);
  await tab.click("Account");
  await checkThemes(tab, []);
});
