// Runs in browser.py's page, and replaces the charts with their number and a list of their faults.
const box = element => element.getBoundingClientRect();
const fill = element => getComputedStyle(element).fill;
const isWithin = (inner, outer) => box(outer).left <= box(inner).left && box(inner).right <= box(outer).right;

// A line's box has space above and below its letters, so boxes may share a pixel.
const overlap = (a, b) => a.left < b.right && b.left < a.right && a.top + 1 < b.bottom && b.top + 1 < a.bottom;

// The ratio that WCAG defines, and asks to be 4.5 or more for small text.
function contrast(...colors) {
  const linear = part => (part <= 0.04045 ? part / 12.92 : ((part + 0.055) / 1.055) ** 2.4);
  const levels = colors.map(color => {
    const [red, green, blue] = color.match(/\d+/g).map(part => linear(part / 255));
    return 0.2126 * red + 0.7152 * green + 0.0722 * blue + 0.05;
  });
  return Math.max(...levels) / Math.min(...levels);
}

// Each character that's drawn, in the order that it's written, with where it is across the line.
const glyphs = text => [...text.textContent.matchAll(/[^\p{Cc}\p{Cf}\p{Zp}]/gu)].map(match => {
  const { x, width } = text.getExtentOfChar(match.index);
  return { char: match[0], middle: x + width / 2 };
});
const written = glyphs => glyphs.map(glyph => glyph.char).join("");
const asSeen = glyphs => written(glyphs.toSorted((a, b) => a.middle - b.middle));

function drawnAlone(chart, words) {
  const text = chart.querySelector(".small").cloneNode();
  text.textContent = words;
  chart.querySelector("svg").append(text);
  const drawn = glyphs(text);
  text.remove();
  return drawn;
}

// From left to right, a line has to be as it's written, but with each id as it is under its date.
function* misreadLines(chart) {
  const ids = JSON.parse(chart.dataset.ids).map(id => drawnAlone(chart, id));
  const seen = new Map(ids.map(id => [written(id), asSeen(id)]));
  for (const line of chart.querySelectorAll(".summary, .shoots title")) {
    const drawn = line.matches("title") ? drawnAlone(chart, line.textContent) : glyphs(line);
    const due = written(drawn).replace(/(?<=scenes? |, )\S+?(?=, |\) and |\) to |\.?$)/gu, id => seen.get(id) ?? id);
    if (asSeen(drawn) != due) yield [line, `reads as ${ascii(asSeen(drawn))}`];
  }
}

const ascii = text => text.replace(/[^ -~]/gu, char => `<${char.codePointAt(0).toString(16)}>`);

function* faultsOf(chart) {
  const all = selector => [...chart.querySelectorAll(selector)];
  const texts = all("text").filter(text => text.textContent);
  const boxes = texts.map(box);
  for (const [at, text] of texts.entries()) {
    if (!isWithin(text, chart.querySelector(".paper"))) yield [text, "is cut off"];
    if (boxes.slice(0, at).some(other => overlap(boxes[at], other))) yield [text, "is on other text"];
  }

  const columns = all(".day-on, .day-off");
  for (const text of all(".actor > text:not(.end)")) {
    if (box(text).right > box(columns[0]).left) yield [text, "runs under the bars"];
  }
  for (const text of all(".small, .date, .number")) {
    if (!columns.some(column => isWithin(text, column))) yield [text, "is wider than its day"];
  }

  const statusOf = new Map();
  for (const bar of all(".actor > g")) {
    const [title, shape, caption] = bar.children;
    if (!statusOf.has(fill(shape))) statusOf.set(fill(shape), bar.classList[0]);
    if (statusOf.get(fill(shape)) != bar.classList[0]) yield [title, "has another status's color"];
    if (!caption.textContent) continue;
    if (!isWithin(caption, shape)) yield [caption, "is wider than its bar"];
    if (contrast(fill(caption), fill(shape)) < 4.5) yield [caption, "is too faint on its bar"];
  }
}

const charts = [...document.querySelectorAll("div")];
const faults = charts.flatMap(chart =>
  [...(chart.dataset.ids ? misreadLines : faultsOf)(chart)].map(([element, fault]) => `${chart.id}: "${element.textContent.slice(0, 20)}" ${fault}`)
);
document.body.textContent = JSON.stringify([charts.length, faults]);
