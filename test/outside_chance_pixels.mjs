#!/usr/bin/env node
// Looks at the outside chance in the built page, as a person would. A page test can't read pixels, so
// it would miss a figure that's faint, a bar that's see-through, or a question's backdrop.
import assert from "node:assert/strict";
import { click, dismiss, finishAnimations, inPage, resize, send, setColorScheme, waitFor, withPage } from "./chromium.mjs";
import { accept, addArea, cross, exerciseMenu, firstEstimates, labeled, pencil, startAgain } from "./controls.mjs";

// The luminance of each pixel in the figure's box, from 0 to 1, once nothing is fading in or out.
async function look() {
  await finishAnimations();
  const { data } = await send("Page.captureScreenshot");
  return inPage(async (png) => {
    const picture = await createImageBitmap(new Blob([Uint8Array.from(atob(png), (it) => it.charCodeAt(0))]));
    const canvas = new OffscreenCanvas(picture.width, picture.height).getContext("2d");
    canvas.drawImage(picture, 0, 0);
    const { x, y, width, height } = document.querySelector("#outside").getBoundingClientRect();
    const colors = canvas.getImageData(x, y, width, height).data;
    const linear = (at) => (colors[at] / 255) ** 2.2;
    return Array.from({ length: colors.length / 4 }, (_, pixel) =>
      0.2126 * linear(4 * pixel) + 0.7152 * linear(4 * pixel + 1) + 0.0722 * linear(4 * pixel + 2));
  }, data);
}

async function check(width, height, scheme, textSize = 16) {
  const where = `at ${width} px, ${scheme}, with ${textSize} px text`;
  await send("Page.setFontSizes", { fontSizes: { standard: textSize } });
  await resize(width, height);
  await setColorScheme(scheme);
  await inPage(() => scrollTo(0, 0));

  const isWhole = await inPage(() => {
    const text = new Range();
    text.selectNodeContents(document.querySelector(".top-bar .outside"));
    const { left, right, top, bottom } = text.getBoundingClientRect();
    return left >= 0 && right <= innerWidth && top >= 0 && bottom <= document.querySelector(".top-bar").offsetHeight;
  });
  assert(isWhole, `The figure or its label is cut off ${where}`);

  // 4.5 is the least contrast that WCAG allows for text.
  const plain = await look();
  const contrast = (Math.max(...plain) + 0.05) / (Math.min(...plain) + 0.05);
  assert(contrast >= 4.5, `The figure is too faint ${where}: ${contrast}`);

  // A tall dialog's shadow may just reach the bar.
  async function expectUnchanged(when) {
    const change = Math.max(...(await look()).map((pixel, at) => Math.abs(pixel - plain[at])));
    assert(change <= 0.05, `The figure is hidden or dimmed ${when}, ${where}: ${change}`);
  }

  for (const panel of ["#plan", "#log"]) {
    await inPage((it) => scrollBy(0, document.querySelector(it).getBoundingClientRect().top), panel);
    await expectUnchanged(`with ${panel} scrolled under it`);
  }

  await inPage(() => scrollBy(innerWidth, 0));
  await expectUnchanged("when the page is scrolled sideways");

  // With its button at the foot of the window, the menu opens upward.
  await inPage((it) => document.querySelector(it).scrollIntoView({ block: "end" }), exerciseMenu);
  await click(exerciseMenu);
  await waitFor("[role=menu]");
  await expectUnchanged("by the menu");
  await dismiss("[role=menu]");

  for (const opener of [firstEstimates, addArea, pencil, cross, startAgain]) {
    if (opener === startAgain) await click(exerciseMenu);
    await click(opener);
    await waitFor("dialog[open]");
    await expectUnchanged(`by the dialog of ${opener}`);
    await dismiss("dialog[open]");
  }
}

await withPage(async () => {
  await click(labeled("No find in Larch forest"));
  await click(accept);
  await waitFor("body:not(:has(dialog[open])) #log li");
  for (const scheme of ["light", "dark"]) {
    await check(1280, 800, scheme);
    await check(340, 560, scheme);
  }

  for (const textSize of [32, 24, 20]) {
    for (const [width, height] of [[1280, 480], [800, 360], [390, 700], [320, 560]]) {
      await check(width, height, "light", textSize);
    }
  }
});
