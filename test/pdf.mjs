// Reads the text off each sheet of a PDF. It knows only as much of the format as Chromium writes.
import { inflateSync } from "node:zlib";

// Each sheet is a list of letters, as { text, size, color, y }. `y` is the baseline's height above
// the foot of the sheet, in points, and `color` is [red, green, blue], each from 0 to 1.
export function readSheets(pdf) {
  const objects = new Map();
  for (const [, id, body] of pdf.toString("latin1").matchAll(/(\d+) 0 obj\n(.*?)\nendobj/gs)) objects.set(id, body);
  const field = (object, name) => objects.get(object.match(new RegExp(`/${name} (\\d+) 0 R`))?.[1]);
  const stream = (object) => inflateSync(Buffer.from(object.match(/stream\n(.*)\nendstream/s)[1], "latin1")).toString("latin1");

  function sheetsUnder(node) {
    const kids = node.match(/\/Kids \[(.*?)\]/s);
    return kids ? [...kids[1].matchAll(/(\d+) 0 R/g)].flatMap(([, id]) => sheetsUnder(objects.get(id))) : [node];
  }

  function lettersOf(sheet) {
    const letters = [], saved = [];
    let state = { scale: 1, shift: 0, color: [0, 0, 0] }, values = [], font, line;
    for (const [token] of stream(field(sheet, "Contents")).matchAll(/<<.*?>>|<\w+>|[^\s<[\]]+/gs)) {
      if (!/^[A-Za-z]/.test(token)) {
        values.push(token);
        continue;
      }

      const numbers = values.map(Number);
      if (token === "q") saved.push(state);
      if (token === "Q") state = saved.pop();
      if (token === "cm") state = { ...state, scale: state.scale * numbers[3], shift: state.shift + state.scale * numbers[5] };
      if (token === "rg") state = { ...state, color: numbers };
      if (token === "Tf") font = { size: numbers[1], texts: textsOf(stream(field(field(sheet, values[0].slice(1)), "ToUnicode"))) };
      if (token === "Tm") line = { scale: numbers[3], y: numbers[5] };
      if (token === "Td") line.y += line.scale * numbers[1];
      if (token === "Tj" || token === "TJ") {
        const place = { size: Math.abs(state.scale * font.size), color: state.color, y: state.shift + state.scale * line.y };
        for (const code of values.filter((it) => it[0] === "<").join("").match(/\w{4}|\w{2}/g)) {
          letters.push({ text: font.texts.get(parseInt(code, 16)) ?? "", ...place });
        }
      }

      values = [];
    }

    return letters;
  }

  return sheetsUnder(field([...objects.values()].find((it) => it.includes("/Type /Catalog")), "Pages")).map(lettersOf);
}

// A font's map from its own codes to text.
function textsOf(map) {
  const texts = new Map(), hex = (it) => parseInt(it, 16);
  for (const [, from, to, text] of map.split("endcodespacerange")[1].matchAll(/^<(\w+)>(?: <(\w+)>)? <(\w+)>$/gm)) {
    for (let code = hex(from); code <= hex(to ?? from); code++) {
      texts.set(code, String.fromCharCode(...text.match(/.{4}/g).map((unit) => hex(unit) + code - hex(from))));
    }
  }

  return texts;
}
