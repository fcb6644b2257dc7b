// Runs in browser.py's page, and replaces the charts with their number and a list of their faults.
const box = element => element.getBoundingClientRect();
const fill = element => getComputedStyle(element).fill;
const isWithin = (inner, outer) => box(outer).left <= box(inner).left && box(inner).right <= box(outer).right;

// A line's box has space above and below its letters, so boxes may share a pixel.
const overlap = (a, b) => a.left < b.right && b.left < a.right && a.top + 1 < b.bottom && b.top + 1 < a.bottom;

// The ratio that WCAG defines, and asks to be 4.5 or more for small text.
function contrast(...colors) {
  const linear = part => (part <= 0.04045 ? part / 12.92 : ((part + 0.055) / 1.055) ** 2.4);
  const levels = colors.map(color => {
    const [red, green, blue] = color.match(/\d+/g).map(part => linear(part / 255));
    return 0.2126 * red + 0.7152 * green + 0.0722 * blue + 0.05;
  });
  return Math.max(...levels) / Math.min(...levels);
}

function* faultsOf(chart) {
  const all = selector => [...chart.querySelectorAll(selector)];
  const texts = all("text").filter(text => text.textContent);
  const boxes = texts.map(box);
  for (const [at, text] of texts.entries()) {
    if (!isWithin(text, chart.querySelector(".paper"))) yield [text, "is cut off"];
    if (boxes.slice(0, at).some(other => overlap(boxes[at], other))) yield [text, "is on other text"];
  }

  const columns = all(".day-on, .day-off");
  for (const text of all(".actor > text:not(.end)")) {
    if (box(text).right > box(columns[0]).left) yield [text, "runs under the bars"];
  }
  for (const text of all(".small, .date, .number")) {
    if (!columns.some(column => isWithin(text, column))) yield [text, "is wider than its day"];
  }

  const statusOf = new Map();
  for (const bar of all(".actor > g")) {
    const [title, shape, caption] = bar.children;
    if (!statusOf.has(fill(shape))) statusOf.set(fill(shape), bar.classList[0]);
    if (statusOf.get(fill(shape)) != bar.classList[0]) yield [title, "has another status's color"];
    if (!caption.textContent) continue;
    if (!isWithin(caption, shape)) yield [caption, "is wider than its bar"];
    if (contrast(fill(caption), fill(shape)) < 4.5) yield [caption, "is too faint on its bar"];
  }
}

const charts = [...document.querySelectorAll("div")];
const faults = charts.flatMap(chart =>
  [...faultsOf(chart)].map(([element, fault]) => `${chart.id}: "${element.textContent.slice(0, 20)}" ${fault}`)
);
document.body.textContent = JSON.stringify([charts.length, faults]);
