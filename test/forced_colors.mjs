#!/usr/bin/env node
// Reads the page's pixels with forced colors, in the dark scheme and in the light.
import { withPage } from "./support/chromium.mjs";

const plainlyDiffer = (first, second) => first.some((part, at) => Math.abs(part - second[at]) > 100);
const middleOf = items => items[items.length >> 1];

function pixelsApart(first, second) {
  const others = second.flat();
  return first.flat().filter((pixel, at) => plainlyDiffer(pixel, others[at])).length;
}

// How much of the countdown's width is filled, along its middle.
async function barLength(tab) {
  const rows = await tab.picture("progress"), middle = middleOf(rows);
  return middle.filter(pixel => plainlyDiffer(pixel, rows[0][0])).length / (middle.length - 6);
}

async function winTownOne(tab) {
  await tab.click("Tour");
  await tab.click("Start the act");
  await tab.click("I’ve got it");
  const throws = await tab.run(() => JSON.parse(localStorage.tour).pattern.throws);
  if (throws.length === 2) await tab.click("Remove a throw");
  for (const [beat, key] of throws.map(String).entries()) {
    await tab.run((beat, key) => {
      const press = new KeyboardEvent("keydown", { key, bubbles: true });
      document.getElementById(`throw-${beat}`).dispatchEvent(press);
    }, beat, key);
  }

  await tab.click("Send Wilf on");
  await tab.click("Next town");
}

// The states that are shown without words: where each is, and an attribute's value with and without it.
const marks = [
  ["the time left", "progress", "value", "0.6", "0.5"],
  ["a won town", ".route :nth-child(6)", "class", "won", ""],
  ["this town", ".route :nth-child(6)", "class", "here", ""],
  ["this town's win", ".route :nth-child(6)", "class", "won here", "here"],
  ["a spent chance", ".chances > span", "class", "spent", ""],
  ["an unwon rose", ".program .rose-row > g", "class", "missing", ""],
  ["the chosen ticket", "[role=tab]", "aria-selected", "true", "false"],
  ["a switch that's on", "[aria-label='Slow motion']", "aria-pressed", "true", "false"],
];

async function pictureWith(tab, selector, attribute, value) {
  await tab.run((selector, attribute, value) => {
    document.querySelector(selector).setAttribute(attribute, value);
    for (const animation of document.getAnimations()) animation.cancel();
  }, selector, attribute, value);
  return tab.picture(selector);
}

for (const scheme of ["dark", "light"]) {
  function expect(holds, complaint) {
    if (holds) return;
    console.error(`${scheme}: ${complaint}`);
    process.exitCode = 1;
  }

  await withPage({ "forced-colors": "active", "prefers-color-scheme": scheme }, async tab => {
    await tab.click("Act III");
    await tab.click("Start the act");

    // The second look comes about five seconds after the first.
    for (const left of [1, 0.8]) {
      await tab.until(left => document.querySelector("progress")?.value <= left, left);
      await tab.click("Pause");
      const length = await barLength(tab);
      const value = await tab.run(() => document.querySelector("progress").value);
      expect(Math.abs(length - value) < 0.02, `the bar fills ${length.toFixed(2)}, with ${value.toFixed(2)} left`);
      await tab.click("Pause");
    }

    await winTownOne(tab);
    const won = await tab.picture(".route :nth-child(1)"), unwon = await tab.picture(".route :nth-child(3)");
    expect(plainlyDiffer(middleOf(middleOf(won)), middleOf(middleOf(unwon))), "town 1's dot looks like town 3's");

    await tab.click("Start the act");
    await tab.click("Pause");
    for (const [name, selector, attribute, on, off] of marks) {
      const shown = await pictureWith(tab, selector, attribute, on);
      const apart = pixelsApart(shown, await pictureWith(tab, selector, attribute, off));
      expect(apart >= 20, `${name} plainly changes only ${apart} pixels`);
    }
  });
}
