#!/usr/bin/env node
// Where the pointer rests changes nothing on paper. This prints the built page as Ctrl+P does, and
// compares the whole PDF with one that was printed with the pointer off the page.
import assert from "node:assert/strict";
import { finishAnimations, inPage, nextFrame, print, resize, send, withPage } from "./chromium.mjs";
import { accept, labeled } from "./controls.mjs";

// Returns the PDF, without the time that it was printed at.
async function printUndated() {
  const pdf = await print({ printBackground: true, generateTaggedPDF: false });
  return pdf.toString("latin1").replace(/\(D:\d+.*?\)/g, "");
}

async function moveTo(point) {
  await send("Input.dispatchMouseEvent", { type: "mouseMoved", ...point });
  await nextFrame();
  await finishAnimations();
}

const offThePage = { x: -1, y: -1 };

function middleOf(selector) {
  return inPage((it) => {
    const element = document.querySelector(it);
    element.scrollIntoView({ block: "center" });
    const { x, y, width, height } = element.getBoundingClientRect();
    return { x: x + width / 2, y: y + height / 2 };
  }, selector);
}

async function press(selector) {
  const point = await middleOf(selector);
  await moveTo(point);
  for (const type of ["mousePressed", "mouseReleased"]) {
    await send("Input.dispatchMouseEvent", { type, ...point, button: "left", clickCount: 1 });
  }

  await moveTo(point);
}

const opacitiesOf = (selector) => inPage((it) => [...document.querySelectorAll(it)].map((each) => getComputedStyle(each).opacity), selector);

// Returns a selector for the first element of each kind that's shown. A kind is a tag and its
// classes, in a parent of one tag.
function oneOfEachKind(within) {
  return inPage((it) => {
    const step = (element) => `:nth-child(${[...element.parentElement.children].indexOf(element) + 1})`;
    const pathTo = (element) => (element === document.body ? "body" : `${pathTo(element.parentElement)} > ${step(element)}`);
    const kinds = new Map();
    for (const element of document.querySelectorAll(`${it} *:not(svg *, .sr-only)`)) {
      const kind = `${element.parentElement.localName} > ${[element.localName, ...element.classList].join(".")}`;
      if (element.getBoundingClientRect().height > 0 && !kinds.has(kind)) kinds.set(kind, pathTo(element));
    }

    return [...kinds];
  }, within);
}

async function tryEverywhere(within) {
  await moveTo(offThePage);
  const plain = await printUndated(), kinds = await oneOfEachKind(within), differing = [];
  for (const [kind, selector] of kinds) {
    await moveTo(await middleOf(selector));
    if ((await printUndated()) !== plain) differing.push(kind);
    await moveTo(offThePage);
  }

  assert(kinds.length > 5, `There's little to point at in ${within}`);
  assert(differing.length === 0, `The sheets differ with the pointer on ${differing.length} of ${kinds.length}: ${differing.join(", ")}`);
}

await withPage(async () => {
  await resize(1280, 800);
  await press(labeled("More hours in Boulder field"));
  assert.deepEqual(await opacitiesOf("#teams .tile"), [...Array(23).fill("0.25"), "1"], "Boulder field doesn't stand out on the screen");
  const pointedAt = await printUndated();
  await moveTo(offThePage);
  assert(pointedAt === (await printUndated()), "The sheets differ while the pointer is on Boulder field's +");

  await press(labeled("No find in Larch forest"));
  await press(accept);
  await press("#plan th:nth-child(2) button");
  await tryEverywhere("body");
  await press("#charts [role=tab]:last-of-type");
  await tryEverywhere("#charts");
});
