import ./helpers { answered, asked, desk_with }
import ./pipeline { run }
import ./shorthand { Meaning }

test "wherever the phone cuts a word, it's read as that word, or the clerk is asked" {
  set_time_limit(120s)
  words = Meaning.all.flat_map(it => it.spellings()).filter(it => it.bytes.all(c => c is 'a'..='z'))
  for word in words + ["bato", "kahapon", "pm"] {
    whole = desk_with("09:00 Ben: sm 1 tumba. {word} 3 bali")
    for at in 1..word.size {
      desk =
        desk_with("09:00 Ben: 1/2 sm 1 tumba. {word[..at]}\n09:00 Ben: 2/2 {word[at..]} 3 bali")
      is_asked = asked(desk) == ["Was “{word}” cut in two?"]
      mended = if is_asked { answered(desk, "Yes, it's {word}") } else { desk }
      expect (word, run(mended).reports, asked(mended).size)
        == (word, run(whole).reports, asked(whole).size)
    }
  }
}
