#!/usr/bin/env node
// Prints the built page, and reads each sheet. A page test has the print styles, but no sheets.
import assert from "node:assert/strict";
import { send, withPage } from "./chromium.mjs";
import { readSheets } from "./pdf.mjs";

const a4 = { paperWidth: 8.27, paperHeight: 11.69 };

const textOf = (letters) => letters.map((letter) => letter.text).join("");

async function print(paper) {
  const { data } = await send("Page.printToPDF", { ...paper, printBackground: false });
  return readSheets(Buffer.from(data, "base64"));
}

await withPage(async () => {
  const sheets = await print(a4);
  assert(sheets.length > 1);
  for (const [at, sheet] of sheets.entries()) {
    for (const words of ["day 1", "Outside every area10.0%"]) {
      assert(textOf(sheet).includes(words), `Sheet ${at + 1} of ${sheets.length} lacks "${words}"`);
    }
  }
});
