#!/usr/bin/env node
// Prints the built page, and reads each sheet. A page test has the print styles, but no sheets.
import assert from "node:assert/strict";
import { click, dismiss, openSaved, papers, print, setColorScheme, waitFor, withPage } from "./chromium.mjs";
import { exerciseMenu, labeled } from "./controls.mjs";
import { readSheets } from "./pdf.mjs";

// Every area and team, and a log that runs over several sheets.
const largest = {
  stet_version: 2,
  resources: { teams: 20, daylight: 16, searchers: 4 },
  areas: [..."abcdefghijkl"].map((letter) => ({
    letter,
    details: { name: `The long north slope of ridge ${letter}`, size: 2, estimate: 8, speed: 2, width: 25 },
  })),
  outside: 4,
  searches: Array.from({ length: 72 }, (_, at) => ({
    letter: "abcdefghijkl"[at % 12],
    day: at + 1,
    hours: 20,
    rate: 10_000_000,
    by_team: Array(20).fill(1),
  })),
  day: 72,
};

// Spaces are left out, since a line can break at any of them.
const squeezed = (text) => text.replace(/\s/g, "");
const textOf = (letters) => squeezed(letters.map((letter) => letter.text).join(""));

// `lines` are what has to be somewhere on the sheets, under the heading.
async function check(paper, when, { day, outside, lines }) {
  const sheets = readSheets(await print(papers[paper]));
  assert(sheets.length > 1, `The page isn't printed on ${paper} ${when}`);
  let rest = "";
  for (const [at, sheet] of sheets.entries()) {
    const where = `on sheet ${at + 1} of ${sheets.length} on ${paper} ${when}`;

    // The heading is all that reaches above the line that the topmost percentage stands on.
    const foot = Math.max(...sheet.filter((letter) => letter.text === "%").map((letter) => letter.y));
    const heading = sheet.filter((letter) => letter.y + letter.size > foot);
    const expected = `(Where search hours help most)? Hours left, day ${day} # of # Chance of a find #.#% Outside every area ${outside}`;
    assert.match(textOf(heading), new RegExp(`^${squeezed(expected).replaceAll("#", "\\d+")}$`), `Wrong heading ${where}`);
    assert(heading.every((letter) => Math.max(...letter.color) < 0.3 && letter.size >= 7), `The heading is faint or tiny ${where}`);
    rest += textOf(sheet.filter((letter) => !heading.includes(letter)));
  }

  for (const line of lines) assert(rest.includes(squeezed(line)), `"${line}" is missing on ${paper} ${when}`);
  for (const label of ["Add area", "First estimates", "Undo", "Cancel", "Start day", "Save to a file"]) {
    assert(!rest.includes(squeezed(label)), `"${label}" is printed on ${paper} ${when}`);
  }
}

await withPage(async () => {
  const lines = ["Likelihood", "Boulder field", "Team 6", "Diminishing returns", "figures are made up."];
  const example = { day: 1, outside: "10.0%", lines };
  for (const paper in papers) await check(paper, "for the example", example);

  // The browser's own Print works whatever is open.
  for (const [opener, opened] of [[exerciseMenu, "[role=menu]"], [labeled("No find in Larch forest"), "dialog[open]"]]) {
    await click(opener);
    await waitFor(opened);
    await check("A4", `with ${opened}`, example);
    await dismiss(opened);
  }

  await setColorScheme("dark");
  await openSaved(largest);

  // Each area keeps 0.99^120 of its 8 points, beside the outside's 4.
  const everything = {
    day: 72,
    outside: "12.2%",
    lines: [...largest.searches.map((search) => `Day ${search.day}, 20 team hours`), "figures are made up."],
  };
  for (const paper in papers) await check(paper, "for the largest exercise, in the dark", everything);
});
