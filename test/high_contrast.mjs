#!/usr/bin/env node
// With forced colors, what's chosen can be read and stands out. A page test can't force colors, so
// this does, and judges by the pixels that are drawn.
import { withPage } from "./support/chromium.mjs";

// WCAG's least contrast for text, and for telling one state of a control from another.
const readable = 4.5;
const distinct = 3;

// Runs in the page. For each match, gives the luminance of its background, and of the darkest and
// lightest pixels in each piece of its text.
async function measure(png, selector) {
  const bytes = Uint8Array.from(atob(png), (char) => char.charCodeAt(0));
  const picture = await createImageBitmap(new Blob([bytes]));
  const pen = new OffscreenCanvas(picture.width, picture.height).getContext("2d");
  pen.drawImage(picture, 0, 0);

  const linear = (byte) => (byte <= 10 ? byte / 3294.6 : ((byte / 255 + 0.055) / 1.055) ** 2.4);
  function luminances({ x, y, width, height }) {
    const { data } = pen.getImageData(...[x, y, width, height].map((it) => it * devicePixelRatio));
    const found = [];
    for (let i = 0; i < data.length; i += 4) {
      found.push(0.2126 * linear(data[i]) + 0.7152 * linear(data[i + 1]) + 0.0722 * linear(data[i + 2]));
    }
    return found.sort((a, b) => a - b);
  }

  const median = (sorted) => sorted[sorted.length >> 1];
  return [...document.querySelectorAll(selector)].map((element) => {
    const pieces = [], walker = document.createTreeWalker(element, NodeFilter.SHOW_TEXT);
    while (walker.nextNode()) {
      const range = new Range(), text = walker.currentNode.data.trim();
      range.selectNode(walker.currentNode);
      const box = range.getBoundingClientRect();
      if (text === "" || box.width === 0) continue;
      const found = luminances(box);
      pieces.push({ text, paper: median(found), inks: [found[0], found.at(-1)] });
    }
    const paper = median(luminances(element.getBoundingClientRect()));
    const kind = element.parentElement.className;
    return { name: element.ariaLabel ?? element.textContent, kind, paper, pieces };
  });
}

const contrast = (a, b) => (Math.max(a, b) + 0.05) / (Math.min(a, b) + 0.05);
const faults = new Set();

// Checks everything that's marked as chosen, in the open dialog or else the page, against the rest of
// its kind.
async function check(page, theme) {
  await page.run(() => document.getAnimations().forEach((animation) => animation.finish()));
  const { data } = await page.send("Page.captureScreenshot");
  const scope = await page.run(() => (document.querySelector(":modal") ? ":modal" : "body"));
  const marked = (state) => `${scope} :is([aria-pressed=${state}], [aria-selected=${state}])`;
  const chosen = await page.run(measure, data, marked(true));
  const others = await page.run(measure, data, marked(false));
  if (chosen.length === 0) faults.add(`${theme}: nothing is chosen`);
  for (const { name, kind, paper, pieces } of chosen) {
    if (pieces.length === 0) faults.add(`${theme}: "${name}" shows no text`);
    for (const piece of pieces) {
      const found = Math.max(...piece.inks.map((ink) => contrast(ink, piece.paper)));
      if (found < readable) faults.add(`${theme}: "${piece.text}" has a contrast of ${found.toFixed(1)}`);
    }
    if (others.some((other) => other.kind === kind && contrast(paper, other.paper) < distinct)) {
      faults.add(`${theme}: "${name}" doesn't stand out`);
    }
  }
}

// The moves give the names their gains and losses, and leave some people busy and one off.
const people = ["priya", "kenji", "amara", "mateo", "noor", "jonas"].map((it) => `.member.person-${it}`);
const switches = [2, 3, 1].map((it) => `.segmented > :nth-child(${it})`);
const screens = [2, 3, 1].map((it) => `[role=tab]:nth-of-type(${it})`);
const moves = ["[aria-label='Claim #110']", ".next"];
const clicks = [people[0], people[1], ...switches, people[0], ...moves, ...people, ...screens];

for (const theme of ["light", "dark"]) {
  await withPage(async (page) => {
    const screen = { width: 1280, height: 1400, deviceScaleFactor: 2, mobile: false };
    await page.send("Emulation.setDeviceMetricsOverride", screen);
    await page.send("Emulation.setEmulatedMedia", {
      features: [{ name: "forced-colors", value: "active" }, { name: "prefers-color-scheme", value: theme }],
    });
    await page.open();
    await check(page, theme);
    for (const target of clicks) {
      await page.click(target);
      await check(page, theme);
    }

    await page.click(".new-ticket button");
    await page.click("#modules");
    await page.send("Input.insertText", { text: "pay" });
    await page.waitFor("[role=option][aria-selected=true]");
    await check(page, theme);
  });
}

for (const fault of faults) console.error(fault);
process.exitCode = faults.size === 0 ? 0 : 1;
