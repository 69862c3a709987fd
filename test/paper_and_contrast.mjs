#!/usr/bin/env node
// The grid has to show its calls when it's printed without backgrounds, and with forced colors.
import assert from "node:assert/strict"
import { withTab } from "./helpers/chromium.mjs"
import { isNear, readGrid } from "./helpers/grid.mjs"

async function upTwoFoulsFromFiveToEight(tab) {
  const { paper, forced } = await readGrid(tab, "2_4_theirs", "light")
  for (const [where, { squares, legend }] of Object.entries({ paper, forced })) {
    assert.equal(squares.length, 13 * 30, `${where}: the whole grid is on one sheet`)
    assert.equal(legend.length, 3, `${where}: the legend is with it`)
    const [defend, foul] = legend.map(it => it.letter)
    assert.notEqual(defend, foul, `${where}: the legend tells them apart`)

    const row = squares.slice(4 * 30, 5 * 30)
    const secondsWhere = test => row.flatMap((square, i) => (test(square) ? [i + 1] : []))
    assert.deepEqual(secondsWhere(it => it.letter === foul), [5, 6, 7, 8], where)
    assert.deepEqual(secondsWhere(it => it.letter !== defend), [5, 6, 7, 8], where)
    assert.deepEqual(secondsWhere(it => it.before), [5, 9], where)
  }

  assert.ok(forced.contrast >= 4.5, `"Defend 1–4 s" has a contrast of ${forced.contrast}`)
}

// Whatever an ordinary screen shows has to be there, and a square's letter has to be that of its
// choice in the legend and of no other.
async function nothingIsLost(tab, game, scheme) {
  const { meant, paper, forced } = await readGrid(tab, game, scheme)
  for (const [medium, shown] of Object.entries(paper ? { paper, forced } : { forced })) {
    const where = `${game}, ${scheme}, ${medium}`
    assert.equal(shown.squares.length, meant.squares.length, `${where}: the grid is on one sheet`)
    assert.equal(shown.legend.length, meant.legend.length, `${where}: the legend is with it`)
    for (const [i, { color, choice }] of meant.legend.entries()) {
      assert.ok(isNear(shown.legend[i].color, color), `${where}: the legend's color for ${choice}`)
    }

    for (const [i, { id, choice, color, corner, before, above }] of meant.squares.entries()) {
      const { color: drawn, letter, ...marks } = shown.squares[i]
      const named = meant.legend.filter((_, j) => letter && shown.legend[j].letter === letter)
      assert.ok(isNear(drawn, color), `${where}: the color of ${id}`)
      assert.deepEqual(named.map(it => it.choice), [choice], `${where}: the letter of ${id}`)
      assert.deepEqual(marks, { corner, before, above }, `${where}: the marks of ${id}`)
    }
  }

  assert.ok(forced.contrast >= 4.5, `${game}, ${scheme}: the chosen run's contrast is ${forced.contrast}`)
}

await withTab(async tab => {
  await upTwoFoulsFromFiveToEight(tab)
  for (const game of ["2_4_theirs", "2_40_theirs", "-2_4_ours", "0_36_ours", "-2_3_line", "-9_3_line"]) {
    await nothingIsLost(tab, game, "light")
  }

  await nothingIsLost(tab, "0_36_ours", "dark")
})
