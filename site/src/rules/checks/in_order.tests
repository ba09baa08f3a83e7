import ../helpers { desk_after }
import ../pipeline { run }

test "a sentence that fails two checks is queried for the first" {
  (text, muddle) = each(
    ("bato tumba poste malapit sa 7?", Muddle.only_landmark),
    ("bato 3-5 50% done?", Muddle.unsure),
    ("bato 3-5, 2 of 3 poles erected", Muddle.share),
    ("naitayo na bato 4, 5 na lang, 1-2pm", Muddle.split_time),
    ("naitayo bato 3 na lang, 4 malapit sa 5 at 6", Muddle.left_over),
    ("naitayo bato 4 malapit sa 5 at 6, 7 na lang", Muddle.mixed_aside),
    ("bato 4-6 tumba pero naidugtong na sa bato, qty 1", Muddle.half_mended),
    ("bato wire 3-5 and poles 7-9 down, qty 1", Muddle.loose_part),
  )
  expect run(desk_after("", text)).readings[0].expansion.issues is [:unclear(_, found)]
    and found == muddle
}
