// Reads as much of a PDF as Chromium writes for this site. Lengths are in millimeters, and places
// are measured from a page's bottom left corner.
import { inflateSync } from "node:zlib"

const millimetersPerPoint = 25.4 / 72

const unpack = packed => inflateSync(Buffer.from(packed, "latin1")).toString("latin1")

// Everything that's drawn, without the date, to tell whether two printouts are the same.
export function contentOf(pdf) {
  return [...pdf.matchAll(/FlateDecode[^>]*>> stream\n(.*?)\nendstream/gs)]
    .map(([, packed]) => unpack(packed))
    .join("")
}

// Each page's size and marks.
export function pagesOf(pdf) {
  const pages = pdf.matchAll(/MediaBox \[0 0 (\S+) (\S+)\].*?Contents (\d+) 0 R/gs)
  return [...pages].map(([, width, height, id]) => ({
    width: width * millimetersPerPoint,
    height: height * millimetersPerPoint,
    marks: marksIn(pdf, id, [millimetersPerPoint, 0, 0, millimetersPerPoint, 0, 0]),
  }))
}

function streamOf(pdf, id) {
  return unpack(pdf.match(new RegExp(`\n${id} 0 obj.*?>> stream\n(.*?)\nendstream`, "s"))[1])
}

// A mark is a shape with a `fill` or a `stroke`, such as "#e0412f", or the start of a line of text
// with a `font`, such as "12.8px". What a page break cuts is there in full.
function markAt(points, paint) {
  const [xs, ys] = [0, 1].map(axis => points.map(it => it[axis]))
  const [left, right] = [Math.min(...xs), Math.max(...xs)]
  const [bottom, top] = [Math.min(...ys), Math.max(...ys)]
  return { ...paint, points, left, right, bottom, top, width: right - left, height: top - bottom }
}

// The color that a line of commands sets with this operator, if it does.
function colorIn(words, operator) {
  const at = words.indexOf(operator)
  if (at < 0) return undefined
  const hex = part => Math.round(part * 255).toString(16).padStart(2, "0")
  return `#${words.slice(at - 3, at).map(hex).join("")}`
}

function marksIn(pdf, streamId, matrix) {
  const marks = [], earlier = []
  let state = { matrix }, points = []
  const place = (x, y) => {
    const [a, b, c, d, e, f] = state.matrix
    return [a * x + c * y + e, b * x + d * y + f]
  }

  for (const line of streamOf(pdf, streamId).split("\n")) {
    const words = line.split(" "), n = words.map(Number)
    state.fill = colorIn(words, "rg") ?? state.fill
    state.stroke = colorIn(words, "RG") ?? state.stroke
    switch (words.at(-1)) {
      case "q": earlier.push({ ...state }); break
      case "Q": state = earlier.pop(); break
      case "cm": {
        const [a, b, c, d] = state.matrix
        const turn = (x, y) => [a * x + c * y, b * x + d * y]
        state.matrix = [...turn(n[0], n[1]), ...turn(n[2], n[3]), ...place(n[4], n[5])]
        break
      }
      case "Tf": state.font = `${n[1].toFixed(1)}px`; break
      case "Tm": marks.push(markAt([place(n[4], n[5])], { font: state.font })); break
      case "m": case "l": case "c": points.push(place(n.at(-3), n.at(-2))); break
      case "re": points.push(place(n[0], n[1]), place(n[0] + n[2], n[1] + n[3])); break
      case "f": case "f*": marks.push(markAt(points.splice(0), { fill: state.fill })); break
      case "S": marks.push(markAt(points.splice(0), { stroke: state.stroke })); break
      case "n": points = []; break
      case "Do": marks.push(...marksIn(pdf, words[0].slice(2), state.matrix))
    }
  }

  return marks
}
