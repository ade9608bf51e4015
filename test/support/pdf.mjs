// Reads the text of a PDF that Chromium has written. It knows no more of the format than that takes.
import { inflateSync } from "node:zlib"

// Gives each sheet's text in the order that it's painted, which needn't have its spaces.
export function sheetTexts(bytes) {
  const objects = new Map()
  const whole = /(\d+) 0 obj\n(.*?)(?: stream\n(.*?)\nendstream)?\nendobj/gs
  for (const [, id, head, stream] of bytes.toString("latin1").matchAll(whole)) {
    objects.set(id, { head, stream })
  }

  const linked = (head, key) => objects.get(head.match(`/${key} (\\d+) 0 R`)[1])
  const pages = [...objects.values()].filter(({ head }) => /\/Type \/Page\b/.test(head))
  return pages.map(({ head }) => {
    let text = "", font
    const steps = /\/(F\d+) [\d.]+ Tf|<([0-9A-F]+)>/g
    for (const [, name, glyphs] of unpacked(linked(head, "Contents")).matchAll(steps)) {
      if (name) font = readFont(unpacked(linked(linked(head, name).head, "ToUnicode")))
      else text += glyphs.match(font.glyph).map(it => font.texts.get(parseInt(it, 16))).join("")
    }

    return text
  })
}

function unpacked({ head, stream }) {
  if (!head.includes("/FlateDecode")) return stream
  return inflateSync(Buffer.from(stream, "latin1")).toString("latin1")
}

// Gives the pattern of one glyph's digits, and the text that each glyph stands for.
function readFont(table) {
  const [range, rows] = table.split("endcodespacerange")
  const texts = new Map()
  for (const [row] of rows.matchAll(/^<.*>$/gm)) {
    const fields = row.match(/[0-9A-F]+/g)
    const [first, last] = [fields[0], fields.at(-2)].map(it => parseInt(it, 16))
    const units = fields.at(-1).match(/..../g).map(it => parseInt(it, 16))
    for (let glyph = first; glyph <= last; glyph++) {
      texts.set(glyph, String.fromCharCode(...units.with(-1, units.at(-1) + glyph - first)))
    }
  }

  return { glyph: range.includes("<FFFF>") ? /..../g : /../g, texts }
}
