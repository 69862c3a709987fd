// Reads the grid back from a printout or from a screen's pixels. Each reading has its squares, row
// by row, and its legend. A square has a color, a letter, a corner and lines before and above it.
import zlib from "node:zlib"

export const isNear = (one, other) => one.every((part, i) => Math.abs(part - other[i]) <= 2)

// What the page means to show, from its classes and from its colors on an ordinary screen.
function intended() {
  const pen = new OffscreenCanvas(1, 1).getContext("2d")
  function read(element) {
    pen.fillStyle = getComputedStyle(element).backgroundColor
    pen.fillRect(0, 0, 1, 1)
    return {
      id: element.id,
      choice: element.className.match(/choice-(\w+)/)[1],
      color: [...pen.getImageData(0, 0, 1, 1).data.slice(0, 3)],
      corner: element.matches(".fouled"),
      before: element.matches(".flips-before"),
      above: element.matches(".flips-above"),
    }
  }

  const all = selector => [...document.querySelectorAll(selector)].map(read)
  const ink = getComputedStyle(document.body).color.match(/\d+/g).map(Number)
  return { squares: all(".square"), legend: all(".legend i:not(.fouled)"), ink }
}

// Each sheet's filled shapes, as boxes in CSS pixels, and the first glyph of each piece of text. A
// shape that's filled by a gradient has no color. This knows only how Chromium writes a PDF.
function sheets(pdf) {
  return [...pdf.toString("latin1").matchAll(/\/FlateDecode\n\/Length (\d+)>> stream\n/g)].map(found => {
    const start = found.index + found[0].length
    const lines = zlib.inflateSync(pdf.subarray(start, start + Number(found[1]))).toString().split("\n")
    const shapes = [], glyphs = []
    let color, xs = [], ys = []
    for (const [i, line] of lines.entries()) {
      const words = line.split(" "), operator = words.pop(), numbers = words.map(Number)
      const [x, y] = numbers.slice(-2)
      if (operator === "rg") color = numbers.slice(-3).map(part => part * 255)
      if (operator === "scn") color = null
      if (operator === "Tm") glyphs.push({ x, y, glyph: lines[i + 1].match(/<\w+>/)?.[0] })
      if (["m", "l", "c"].includes(operator)) xs.push(x), ys.push(y)
      if (operator === "re") xs.push(numbers[0], numbers[0] + x), ys.push(numbers[1], numbers[1] + y)
      if (operator === "f") {
        const [left, top] = [Math.min(...xs), Math.min(...ys)]
        shapes.push({ color, left, top, width: Math.max(...xs) - left, height: Math.max(...ys) - top })
      }
      if (["f", "f*", "n", "S"].includes(operator)) xs = [], ys = []
    }

    return { shapes, glyphs }
  })
}

// Prints on upright Letter paper without backgrounds, and reads the sheet with the most squares.
async function onPaper(tab, meant) {
  const { data } = await tab.send("Page.printToPDF", { printBackground: false })
  const like = (shapes, models) => shapes
    .filter(it => it.color && models.some(model => isNear(model.color, it.color)))
    .filter(it => it.width > 8 && it.width < 30 && it.height > 8 && it.height < 30)
    .sort((a, b) => Math.round(a.top - b.top) || a.left - b.left)

  const [{ shapes, glyphs, squares }] = sheets(Buffer.from(data, "base64"))
    .map(sheet => ({ ...sheet, squares: like(sheet.shapes, meant.squares) }))
    .sort((a, b) => b.squares.length - a.squares.length)
  const holds = (box, x, y) =>
    box.left <= x && x <= box.left + box.width && box.top <= y && y <= box.top + box.height
  const lines = shapes.filter(it => it.color && isNear(it.color, meant.ink))
  const gradients = shapes.filter(it => !it.color)

  function read(box) {
    const [x, y] = [box.left + box.width / 2, box.top + box.height / 2]
    return {
      color: box.color,
      letter: glyphs.find(it => holds(box, it.x, it.y))?.glyph,
      corner: gradients.some(it => holds(it, x, y)),
      before: lines.some(it => it.width === 2 && it.height >= box.height && holds(it, box.left, y)),
      above: lines.some(it => it.height === 2 && it.width >= box.width && holds(it, x, box.top)),
    }
  }

  return { squares: squares.map(read), legend: like(shapes, meant.legend).map(read) }
}

// This also gives the contrast of the chosen run of seconds' text.
async function onScreen(tab, meant) {
  const { data } = await tab.send("Page.captureScreenshot")
  return tab.run(async (data, ink) => {
    const picture = await createImageBitmap(new Blob([Uint8Array.from(atob(data), c => c.charCodeAt(0))]))
    const pen = new OffscreenCanvas(picture.width, picture.height).getContext("2d")
    pen.drawImage(picture, 0, 0)
    function pixels(x, y, width, height) {
      const { data } = pen.getImageData(Math.round(x), Math.round(y), width, height)
      return Array.from({ length: data.length / 4 }, (_, i) => [...data.slice(4 * i, 4 * i + 3)])
    }

    const commonest = colors => [...Map.groupBy(colors, String).values()].sort((a, b) => b.length - a.length)[0][0]
    const isInk = colors => colors.every(color => String(color) === String(ink))
    function read(element) {
      const { x, y, right, width, height } = element.getBoundingClientRect()
      const color = commonest(pixels(x, y, width, height))
      return {
        color,
        letter: getComputedStyle(element, "::before").content.match(/^"(.)"$/)?.[1],
        corner: pixels(right - 3, y + 1, 1, 1)[0].some((part, i) => Math.abs(part - color[i]) > 40),
        before: isInk(pixels(x - 1, y + 2, 1, height - 4)),
        above: isInk(pixels(x + 2, y - 1, width - 4, 1)),
      }
    }

    const linear = part => ((part / 255 + 0.055) / 1.055) ** 2.4
    const light = ([r, g, b]) => 0.2126 * linear(r) + 0.7152 * linear(g) + 0.0722 * linear(b) + 0.05
    const run = document.querySelector(".stretches [aria-current=true] b").getBoundingClientRect()
    const lights = pixels(run.x, run.y, run.width, run.height).map(light)
    const all = selector => [...document.querySelectorAll(selector)].map(read)
    return {
      squares: all(".square"),
      legend: all(".legend i:not(.fouled)"),
      contrast: Math.max(...lights) / Math.min(...lights),
    }
  }, data, meant.ink)
}

// Opens a game, and reads its grid as it's meant, on paper and with forced colors.
export async function readGrid(tab, game, scheme) {
  const setMedia = (scheme, forced) => tab.send("Emulation.setEmulatedMedia", {
    features: [{ name: "prefers-color-scheme", value: scheme }, { name: "forced-colors", value: forced }],
  })

  await tab.send("Emulation.setDeviceMetricsOverride", { width: 1280, height: 1500, deviceScaleFactor: 1, mobile: false })
  await setMedia(scheme, "none")
  await tab.visit(`?game=${game}`)
  const meant = await tab.run(intended)
  const paper = scheme === "light" ? await onPaper(tab, meant) : null
  await setMedia(scheme, "active")

  // A button's colors change by a transition.
  await tab.run(() => Promise.allSettled(document.getAnimations().map(it => it.finished)))
  return { meant, paper, forced: await onScreen(tab, meant) }
}
