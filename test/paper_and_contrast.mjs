#!/usr/bin/env node
// The grid has to show its calls when it's printed without backgrounds, and with forced colors.
import assert from "node:assert/strict"
import { withTab } from "./helpers/chromium.mjs"
import { readGrid } from "./helpers/grid.mjs"

async function upTwoFoulsFromFiveToEight(tab) {
  const { paper, forced } = await readGrid(tab, "2_4_theirs", "light")
  for (const [where, { squares, legend }] of Object.entries({ paper, forced })) {
    assert.equal(squares.length, 13 * 30, `${where}: the whole grid is on one sheet`)
    assert.equal(legend.length, 3, `${where}: the legend is with it`)
    const [defend, foul] = legend.map(it => it.letter)
    assert.notEqual(defend, foul, `${where}: the legend tells them apart`)

    const row = squares.slice(4 * 30, 5 * 30)
    const secondsWhere = test => row.flatMap((square, i) => (test(square) ? [i + 1] : []))
    assert.deepEqual(secondsWhere(it => it.letter === foul), [5, 6, 7, 8], where)
    assert.deepEqual(secondsWhere(it => it.letter !== defend), [5, 6, 7, 8], where)
    assert.deepEqual(secondsWhere(it => it.before), [5, 9], where)
  }

  assert.ok(forced.contrast >= 4.5, `"Defend 1–4 s" has a contrast of ${forced.contrast}`)
}

await withTab(async tab => {
  await upTwoFoulsFromFiveToEight(tab)
})
