const fast_female = Sound { tempo: "fast", voice: "female" }
const slow_instrumental = Sound { tempo: "slow", voice: "instrumental" }

fn codebook_of(sounds: [(Text, Sound)]) -> Codebook {
  Codebook.new(["slow", "fast"], ["female", "instrumental"], Map.of_pairs(sounds))
}

fn sample() -> Codebook {
  codebook_of([("FF", fast_female), ("SI", slow_instrumental)])
}

test "each defined code reads as its sound" {
  expect sample().read("FF") == fast_female
  expect sample().read("SI") == slow_instrumental
}

test "text that only resembles a code is rejected" {
  text = each("", "F", "ff", "Ff", " FF", "FF ", "FF\n", "FFF", "FFSI", "FI", "SF", "ＦＦ")
  expect sample().read(text) is none
}

test "any text is accepted only if it's a defined code" (text: Text) {
  expect (sample().read(text) is not none) == (text == "FF" or text == "SI")
}

test "a code with a misspelled tempo or voice type is refused" {
  sound = each(Sound { ..fast_female, tempo: "Fast" }, Sound { ..fast_female, voice: "femal" })
  expect codebook_of([("SI", slow_instrumental), ("FF", sound)]) fails UnlistedSound { code: "FF" }
}
