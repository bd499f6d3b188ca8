#!/usr/bin/env node
// Reads the page's pixels with forced colors, in the dark scheme and in the light.
import { withPage } from "./support/chromium.mjs";

// How far apart two shades have to be, out of 255, to be told apart at a glance.
const plainly = 100;

function pixelsApart(first, second) {
  const others = second.flat();
  return first.flat().filter((shade, at) => Math.abs(shade - others[at]) > plainly).length;
}

// How much of the countdown's width is filled, along its middle.
async function barLength(tab) {
  const rows = await tab.picture("progress"), middle = rows[rows.length >> 1];
  return middle.filter(shade => Math.abs(shade - rows[0][0]) > plainly).length / (middle.length - 6);
}

async function winTownOne(tab) {
  await tab.click("Tour");
  await tab.click("Start the act");
  await tab.click("I’ve got it");
  const throws = await tab.run(() => JSON.parse(localStorage.tour).pattern.throws);
  if (throws.length === 2) await tab.click("Remove a throw");
  for (const [beat, key] of throws.map(String).entries()) {
    await tab.run((beat, key) => {
      const press = new KeyboardEvent("keydown", { key, bubbles: true });
      document.getElementById(`throw-${beat}`).dispatchEvent(press);
    }, beat, key);
  }

  await tab.click("Send Wilf on");
  await tab.click("Next town");
}

for (const scheme of ["dark", "light"]) {
  function expect(holds, complaint) {
    if (holds) return;
    console.error(`${scheme}: ${complaint}`);
    process.exitCode = 1;
  }

  await withPage({ "forced-colors": "active", "prefers-color-scheme": scheme }, async tab => {
    await tab.click("Act III");
    await tab.click("Start the act");

    // The second look comes about five seconds after the first.
    for (const left of [1, 0.8]) {
      await tab.until(left => document.querySelector("progress")?.value <= left, left);
      await tab.click("Pause");
      const length = await barLength(tab);
      const value = await tab.run(() => document.querySelector("progress").value);
      expect(Math.abs(length - value) < 0.02, `the bar fills ${length.toFixed(2)}, with ${value.toFixed(2)} left`);
      await tab.click("Pause");
    }

    await winTownOne(tab);
    const won = await tab.picture(".route :nth-child(1)"), unwon = await tab.picture(".route :nth-child(3)");
    const middleOf = rows => [[rows[rows.length >> 1][rows[0].length >> 1]]];
    expect(pixelsApart(middleOf(won), middleOf(unwon)) === 1, "town 1's dot looks like town 3's");
  });
}
