#!/usr/bin/env node
// What the page shows by color has to show in high contrast too. This reads it off the screen.
import assert from "node:assert/strict";
import { test } from "node:test";
import { withPage } from "./support/chromium.mjs";

// These are the plays of Frost Narrows' deal 21, up to your last turn.
const plays = ("hang 2/3/+2, hang 2/3/-1, build 2/2/0, build 1/3/0, build 1/2/-2, build 2/1/-2, "
  + "hang 3/1/0, hang 1/1/+2, hang 3/2/+2, hang 3/4/-2, build 4/2/0, hang 1/1/-1").split(", ").map((play) => {
  const [use, figures] = play.split(" ");
  const [length, weight, rise] = figures.split("/").map(Number);
  return { use, card: { length, weight, rise } };
});
const save = { crossing: "frost", deal_number: 21, plays };

const middleRow = (picture) => picture[picture.length >> 1];

// The number of different things among these.
const variety = (things) => new Set(things.map(String)).size;

// A card's look is its edge and its ground, which leaves out the number on it.
async function expectChart(page) {
  const looks = [];
  for (const kind of ["unseen", "yours", "played"]) {
    const rows = (await page.pictures(`.tracker .is-${kind}`)).map(middleRow);
    assert.equal(variety(rows.map((row) => [row[0], row[3]])), 1, `${kind} cards look like their key`);
    looks.push([rows[0][0], rows[0][3]]);
  }

  assert.equal(variety(looks), 3, "the chart's three kinds of card look different");
}

// A bar runs from the middle toward the river, and the limits are at 10% and 90% of its track.
async function expectBars(page, yourLoad, wrensLoad) {
  const ends = [50 + 40 * yourLoad / 10, 50 - 40 * wrensLoad / 22];
  for (const [side, picture] of (await page.pictures(".track")).entries()) {
    const [row, end] = [middleRow(picture), ends[side]];
    const colors = { bar: [], clear: [], beyond: [] };
    for (let percent = 5; percent <= 95; percent++) {
      if ([10, 50, 90, end].some((edge) => Math.abs(percent - edge) < 4)) continue;
      const part = (percent < 50) !== (percent < end) ? "bar" : Math.abs(percent - 50) < 40 ? "clear" : "beyond";
      colors[part].push(row[Math.round(row.length * percent / 100)]);
    }

    const parts = Object.values(colors).filter((part) => part.length > 0);
    assert.ok(parts.every((part) => variety(part) === 1), "each part of a track is where it should be");
    assert.equal(variety(parts.flat()), parts.length, "a bar, its track and its limits look different");
  }
}

// Counts the solid stars in each row of three, by how much of its box a star covers.
async function solidStars(page, selector) {
  const green = (color) => color >> 8 & 255;
  const inks = (await page.pictures(`${selector} .stars span`)).map((picture) =>
    picture.flat().reduce((ink, color) => ink + Math.abs(green(color) - green(picture[0][0])), 0));
  const areSolid = inks.map((ink) => ink > 0.8 * Math.max(...inks));
  return Array.from({ length: inks.length / 3 }, (_, i) => areSolid.slice(3 * i, 3 * i + 3).filter(Boolean).length);
}

await withPage(async (page) => {
  await page.forceColors("dark", 1280, 720);
  await page.open(save);
  await test("your four cards look different from the four unseen ones", () => expectChart(page));
  await test("the bars show loads of 9 and -14", () => expectBars(page, 9, -14));
  await test("a daring leap shows one star of three, and so does its crossing alone", async () => {
    await page.click("[aria-label='length 2, weight 4, rise +1']");
    await page.click(".choice:last-child");
    assert.deepEqual(await solidStars(page, ".verdict"), [1]);
    await page.click(".masthead button");
    assert.deepEqual(await solidStars(page, ".crossings"), [0, 0, 0, 1, 0]);
  });

  // The phone is tall enough to show the whole page at once.
  for (const theme of ["dark", "light"]) {
    for (const [width, height] of [[1280, 720], [360, 1000]]) {
      await page.forceColors(theme, width, height);
      await test(`${theme}, ${width} wide: the chart and the bars can be read on every turn`, async () => {
        const loads = [[-6, -6], [-2, -3], [4, 0], [1, -1], [-5, -13], [9, -14]];
        for (const [round, [yours, wrens]] of loads.entries()) {
          await page.open({ ...save, plays: plays.slice(0, 2 * round + 2) });
          await expectChart(page);
          await expectBars(page, yours, wrens);
        }
      });
      await test(`${theme}, ${width} wide: any number of stars can be counted`, async () => {
        await page.open({ best_stars: [["millbrook", 3], ["heron", 2], ["frost", 1]] });
        await page.click(".masthead button");
        assert.deepEqual(await solidStars(page, ".crossings"), [3, 2, 0, 1, 0]);
      });
    }
  }
});
