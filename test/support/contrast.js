// Given a picture of the window, lists the words in this part of the page that are hard to read,
// and the pressed buttons that look like the others. The least contrasts are WCAG's.
async (png, selector) => {
  const picture = await createImageBitmap(new Blob([Uint8Array.from(atob(png), c => c.charCodeAt(0))]));
  const canvas = new OffscreenCanvas(picture.width, picture.height).getContext("2d", { willReadFrequently: true });
  canvas.drawImage(picture, 0, 0);

  // The commonest color in a box. It's taken from the picture, since no style says what's behind a word.
  function paper({ x, y, width, height }) {
    if (x < 0 || y < 0 || x + width > picture.width || y + height > picture.height) throw Error("it's out of the picture");
    const pixels = canvas.getImageData(x, y, width, height).data, counts = new Map();
    for (let at = 0; at < pixels.length; at += 4) {
      const color = `rgb(${pixels.subarray(at, at + 3)})`;
      counts.set(color, (counts.get(color) ?? 0) + 1);
    }
    return [...counts].reduce((a, b) => (b[1] > a[1] ? b : a))[0];
  }

  const dab = new OffscreenCanvas(1, 1).getContext("2d", { willReadFrequently: true });
  function paint(color, opacity) {
    Object.assign(dab, { fillStyle: color, globalAlpha: opacity }).fillRect(0, 0, 1, 1);
    const [r, g, b] = [...dab.getImageData(0, 0, 1, 1).data]
      .map(part => (part <= 10 ? part / 255 / 12.92 : ((part / 255 + 0.055) / 1.055) ** 2.4));
    return 0.2126 * r + 0.7152 * g + 0.0722 * b;
  }

  function contrast(under, over, opacity = 1) {
    const [a, b] = [paint(under, 1), paint(over, opacity)];
    return (Math.max(a, b) + 0.05) / (Math.min(a, b) + 0.05);
  }

  const opacity = element => (element ? getComputedStyle(element).opacity * opacity(element.parentElement) : 1);
  const shown = [...document.querySelectorAll(`${selector} *`)]
    .filter(element => element.checkVisibility() && !element.closest(".sr-only"));
  const faults = new Set();
  let lines = 0;
  for (const element of shown) {
    const ink = getComputedStyle(element)[element instanceof SVGElement ? "fill" : "color"];
    for (const node of element.childNodes) {
      if (!(node instanceof Text) || !node.data.trim()) continue;
      const range = new Range();
      range.selectNode(node);
      for (const line of [...range.getClientRects()].filter(box => box.width >= 1)) {
        lines += 1;
        const ratio = contrast(paper(line), ink, opacity(element));
        if (ratio < 4.5) faults.add(`“${node.data.trim()}” has a contrast of ${ratio.toFixed(1)}`);
      }
    }
  }
  if (lines == 0) faults.add("there are no words to check");

  const faces = state => shown
    .filter(button => button.matches(`[aria-pressed=${state}], [aria-selected=${state}]`))
    .map(button => ({ label: button.textContent, color: paper(button.getBoundingClientRect()) }));
  const others = faces(false);
  for (const { label, color } of faces(true)) {
    if (others.some(other => contrast(other.color, color) < 3)) faults.add(`“${label}” doesn't look pressed`);
  }
  return [...faults];
}
