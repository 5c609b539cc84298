import random
import ./sayings

expect bare("“Bread,”") == "bread" and bare("don't") == "don't" and bare("—") == "—"
expect are_same("Été.", "été") and not are_same("goat", "boat")
expect ends_sentence("end.\"") and not ends_sentence("pause,") and not ends_sentence("3.5")
expect dressed_like("(Bread),", "éclair") == "(Éclair),"
expect dressed_like("bread.", "beard") == "beard."

expect lookalikes("friend", []) == ["fiend"]

expect lookalikes("mère", ["père", "mère", "mères", "mre", "erèm", "mer"])
  == ["père", "mères", "mre"]

expect look_alike("Holy", "hairy,") and look_alike("mère", "Père")
expect look_alike("WEIN", "WEISS") and look_alike("WEISS", "wein") and not look_alike("let", "less")
expect not look_alike("holy", "Holy") and not look_alike("holy", "lord")

test "any capital counts as its one small letter, even if its accents are typed apart" {
  for code in 0..0x20000 {
    capital = Char.of(u32(code)) else continue
    if not unicode.is_upper(capital) { continue }
    small = unicode.lower_char(capital)
    expect bare("a{capital}a") == "a{small}a"
    expect unicode.nfc(bare(unicode.nfd("a{capital}a"))) == unicode.nfc("a{small}a")
  }
}

expect are_same("ΟΔΟΣ", "οδος")
expect are_same("Iyi", "iyi") and not are_same("Işık", "ışık")

test "a word is never its own lookalike" (word: Text, nearby: List<Text>) {
  expect not lookalikes(word, nearby + [word]).has(word)
}

test "every usual lookalike is a bare word with a partner" {
  expect lookalike_groups.all(group => group.size >= 2 and group.all(word => bare(word) == word))
}

test "a good part of every generated work can be misread" (seed: Int) {
  var rng = random.new(seed)
  for work in sayings.generate(edit rng) {
    expect work.words.count(word => not lookalikes(bare(word), []).is_empty()) * 2 > work.words.size
  }
}
