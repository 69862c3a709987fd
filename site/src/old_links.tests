// Links that were sent before the scoreboard had a shot clock must keep their answers. The figures
// here were recorded from the page that wrote those links, so they must never be brought up to
// date.
import ./advice { advise }
import ./link { read_setup, read_situation }
import ./position { max_seconds }
import ./scope { Scope }
import ./solver { solve }
import ./words

// Sums up the call and every chance, to the billionth, for each game that such a link could name.
fn fingerprint(numbers: Str) -> Int {
  setup = read_setup(numbers) else panic("the numbers are refused")
  solution = solve(setup, Scope { seconds: max_seconds })
  var sum = 0
  for turn in ["theirs", "ours", "line"] {
    for margin in -12..=12 {
      for seconds in 1..=60 {
        game = read_situation("{margin}_{seconds}_{turn}") else panic("the game is refused")
        advice = advise(solution, game)
        chances = advice.options.map(it => "{it.choice.name} {it.chance}").join(" ")
        for byte in "{words.call(advice, game.turn.phase)} {advice.chance()} {chances}".bytes {
          sum = (sum * 257 + Int(byte)) % 1_000_000_007
        }
      }
    }
  }

  sum
}

test "an old link gives the same call and chances, whatever its game" {
  set_time_limit(120s)
  (numbers, recorded) = each(
    ("50_33_76_28_14_10_4_50_33_76_28_14_10_4_5_2_1_24_50", 277719633),
    ("42_32_79_40_24_16_4_53_29_66_39_5_9_11_7_9_0_30_43", 799023474),
    ("55_38_68_22_18_13_9_47_35_81_31_12_7_2_12_3_5_14_61", 954472350),
    ("61_41_90_55_30_3_20_35_25_55_45_25_21_15_1_1_2_60_50", 754883507),
  )

  expect fingerprint(numbers) == recorded
}
