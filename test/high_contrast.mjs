#!/usr/bin/env node
// With forced colors, what's chosen can be read and stands out. A page test can't force colors, so
// this does, and judges by the pixels that are drawn.
import { withPage } from "./support/chromium.mjs";

// WCAG's least contrast for text, and for telling one state of a control from another.
const readable = 4.5;
const distinct = 3;

// Runs in the page. For each match, gives the luminance of its background, and of the darkest and
// lightest pixels in each piece of its text.
async function measure(png, selector) {
  const bytes = Uint8Array.from(atob(png), (char) => char.charCodeAt(0));
  const picture = await createImageBitmap(new Blob([bytes]));
  const pen = new OffscreenCanvas(picture.width, picture.height).getContext("2d");
  pen.drawImage(picture, 0, 0);

  const linear = (byte) => (byte <= 10 ? byte / 3294.6 : ((byte / 255 + 0.055) / 1.055) ** 2.4);
  function luminances({ x, y, width, height }) {
    const { data } = pen.getImageData(...[x, y, width, height].map((it) => it * devicePixelRatio));
    const found = [];
    for (let i = 0; i < data.length; i += 4) {
      found.push(0.2126 * linear(data[i]) + 0.7152 * linear(data[i + 1]) + 0.0722 * linear(data[i + 2]));
    }
    return found.sort((a, b) => a - b);
  }

  const median = (sorted) => sorted[sorted.length >> 1];
  return [...document.querySelectorAll(selector)].map((element) => {
    const pieces = [], walker = document.createTreeWalker(element, NodeFilter.SHOW_TEXT);
    while (walker.nextNode()) {
      const range = new Range(), text = walker.currentNode.data.trim();
      range.selectNode(walker.currentNode);
      const box = range.getBoundingClientRect();
      if (text === "" || box.width === 0) continue;
      const found = luminances(box);
      pieces.push({ text, paper: median(found), inks: [found[0], found.at(-1)] });
    }
    return { name: element.textContent, paper: median(luminances(element.getBoundingClientRect())), pieces };
  });
}

const contrast = (a, b) => (Math.max(a, b) + 0.05) / (Math.min(a, b) + 0.05);
const faults = new Set();

async function check(page, theme, chosen, others) {
  await page.waitFor(chosen);
  await page.run(() => document.getAnimations().forEach((animation) => animation.finish()));
  const { data } = await page.send("Page.captureScreenshot");
  const unchosen = await page.run(measure, data, others);
  for (const { name, paper, pieces } of await page.run(measure, data, chosen)) {
    if (pieces.length === 0) faults.add(`${theme}: ${chosen} shows no text`);
    for (const piece of pieces) {
      const found = Math.max(...piece.inks.map((ink) => contrast(ink, piece.paper)));
      if (found < readable) faults.add(`${theme}: "${piece.text}" has a contrast of ${found.toFixed(1)}`);
    }
    if (unchosen.some((other) => contrast(paper, other.paper) < distinct)) {
      faults.add(`${theme}: "${name}" doesn't stand out`);
    }
  }
}

await withPage(async (page) => {
  const screen = { width: 1280, height: 900, deviceScaleFactor: 2, mobile: false };
  await page.send("Emulation.setDeviceMetricsOverride", screen);
  await page.open();
  for (const theme of ["light", "dark"]) {
    await page.send("Emulation.setEmulatedMedia", {
      features: [{ name: "forced-colors", value: "active" }, { name: "prefers-color-scheme", value: theme }],
    });
    for (const [person, choice] of [["priya", 1], ["kenji", 2]]) {
      for (const [target, group] of [[`.member.person-${person}`, ".member"], [`.segmented > :nth-child(${choice})`, ".segmented > *"]]) {
        await page.click(target);
        await check(page, theme, `${target}[aria-pressed=true]`, `${group}[aria-pressed=false]`);
      }
    }
  }
});

for (const fault of faults) console.error(fault);
process.exitCode = faults.size === 0 ? 0 : 1;
