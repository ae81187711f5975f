#!/usr/bin/env node
// Opens the built page on a day with every area, team and hour, and 40 reports that took no notice
// of their orders. It times each press as it returns an area to the outside and takes it again,
// corrects a search, edits an estimate, overrules the plan and records a search. Then it reads the
// rota on screens of three widths, and on paper.
import assert from "node:assert/strict";
import { click, inPage, nextFrame, openSaved, papers, print, resize, send, texts, typeOver, waitFor, withPage } from "./chromium.mjs";
import { accept, addArea, labeled, oldestLine, pencil, returnToOutside } from "./controls.mjs";
import { readSheets } from "./pdf.mjs";

// A press takes about 200 ms. This leaves room for a slow machine that's running other scripts too.
const longestWait = 2000;

const areas = [..."abcdefghijkl"].map((letter, at) => ({
  letter,
  details: { name: `Slope ${letter}`, size: 1 + (at % 4), estimate: 3 + at, speed: 2, width: 20 + 5 * at, walk: at % 6 },
}));
const searches = Array.from({ length: 40 }, (_, at) => {
  const { letter, details } = areas[(at * 7) % 12];
  return { letter, day: 1, hours: 1, rate: 100_000_000, by_team: [...Array(at % 20).fill(0), 1], walk: details.walk };
});
const resources = { teams: 20, daylight: 16, searchers: 4 };
const exercise = { stet_version: 2, resources, areas, outside: 4, searches, day: 1 };

async function timePress(selector) {
  await waitFor(selector);
  const start = performance.now();
  await click(selector);
  await nextFrame();
  const wait = performance.now() - start;
  assert(wait < longestWait, `${selector} took ${Math.round(wait)} ms`);
}

// Each tile's letter is large enough to read, and it and its marks are shown inside the tile.
function isLegible(tile) {
  const frame = tile.getBoundingClientRect();
  const marks = [...tile.querySelectorAll("svg")].map((mark) => mark.getBoundingClientRect());
  const letter = document.createRange();
  letter.selectNodeContents(tile.querySelector("b"));
  const boxes = [...marks, letter.getBoundingClientRect()];
  return parseFloat(getComputedStyle(tile).fontSize) >= 12
    && marks.length === tile.matches(".walk") + tile.matches(".spent")
    && boxes.every((box) => box.width > 0 && box.left > frame.left - 0.5 && box.right < frame.right + 0.5)
    && boxes.every((box) => box.top > frame.top - 2 && box.bottom < frame.bottom + 2);
}

// Returns the last area to the outside and takes it again, on a day when nobody has searched it.
async function returnAndTakeAgain() {
  await openSaved({ ...exercise, searches: searches.map((it) => (it.letter === "l" ? { ...it, letter: "f" } : it)) });
  const figures = "#plan .likelihood, #log .effect span";
  const before = await texts(figures);
  await timePress(labeled("Edit Slope l"));
  await timePress(returnToOutside);
  assert.deepEqual(await texts(figures), before.toSpliced(11, 1));

  await timePress(addArea);
  const { name, size, estimate, speed, width, walk } = areas[11].details;
  for (const [at, typed] of [name, size, estimate, speed, width, walk].entries()) {
    await inPage((it) => document.querySelectorAll("dialog input")[it].select(), at);
    await send("Input.insertText", { text: `${typed}` });
  }

  await timePress(accept);
  assert.deepEqual(await texts(figures), before);
}

// Corrects the day's first report, which every later order follows from, and edits an estimate.
async function correctAndEdit() {
  await openSaved(exercise);
  await timePress(`${oldestLine} ${pencil}`);
  await typeOver(labeled("Hours for Team 1"), "2");
  await timePress(accept);
  assert.equal((await texts("#log .who")).at(-1), "Team 1: 2 h");

  await timePress(labeled("Edit Slope a"));
  await typeOver("dialog input[inputmode=numeric]", "40");
  const [, likelihood, outside] = await texts(".preview dd");
  await timePress(accept);
  assert.deepEqual([(await texts("#plan .likelihood"))[0], ...(await texts("#outside"))], [likelihood, outside.split(" → ")[1]]);
}

async function overruleAndRecord() {
  await openSaved(exercise);
  await timePress(labeled("More searchers in a team"));
  await timePress(labeled("More hours in Slope f"));
  await timePress(labeled("Fewer hours in Slope g"));
  await timePress(labeled("No find in Slope g"));
  await timePress(accept);
  assert.equal((await texts("#log li")).length, 41);
}

async function readRotaOnScreen() {
  for (const width of [360, 800, 1280]) {
    await resize(width, 800);
    const tiles = await inPage(`() => [...document.querySelectorAll("#teams .tile:not(.free)")].map(${isLegible})`);
    assert(tiles.length > 300 && tiles.every(Boolean), `Some tiles aren't legible in a window of ${width}`);
  }
}

async function readRotaOnPaper() {
  const rows = await inPage(() =>
    [...document.querySelectorAll("#teams li")].map((row) => [...row.querySelectorAll("b")].map((it) => it.textContent).join("")));
  for (const paper of ["A4", "A5"]) {
    const letters = readSheets(await print(papers[paper])).flat().filter((letter) => letter.size >= 7);
    const text = letters.map((letter) => letter.text).join("").replace(/\s/g, "");
    for (const [team, row] of rows.entries()) {
      assert(text.includes(`Team${team + 1}${row}`), `Team ${team + 1}'s row is missing on ${paper}`);
    }
  }
}

await withPage(async () => {
  await returnAndTakeAgain();
  await correctAndEdit();
  await overruleAndRecord();
  await readRotaOnScreen();
  await readRotaOnPaper();
});
