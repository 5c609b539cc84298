// Makes up a small library of sayings. They repeat their words, as proverbs do, and most of their
// nouns look like other nouns, so a scribe has plenty of ways to go wrong.
import random { Rng }
import ./passages { Passage }

const work_count = 5
const sayings_per_work = 3

// A word that starts with $ is a blank, named by a letter from `Blank` and a digit. A name that's
// used twice gets the same word both times.
const patterns: List<Text> = [
  "He who will not $v1 the $t1 shall never $v2 the $t1.",
  "Better a $a1 $t1 in the $p1 than a $a2 $t1 in the $p2.",
  "The $m1 fears the $b1, and the $b1 fears the $w1.",
  "Where there is $q1 there is $q2, and where there is $q2 there is $t1.",
  "Do not $v1 your $t1 before the $w1, nor your $t2 after the $w1.",
  "A $a1 $m1 is worth more than a $a1 $b1, but not in the $w1.",
  "Give the $m1 your $t1, but never give the $b1 your $t2.",
  "The $w1 comes to the $m1 as the $w1 comes to the $m2.",
  "First $v1 the $b1, then $v1 the $t1, and last of all $v1 the $m1.",
  "No $q1 without $q2, and no $q2 without a $a1 $t1.",
  "When the $b1 is in the $p1, the $m1 is in the $p2.",
  "Trust the $m1 with the $t1, and trust the $b1 with the $p1.",
  "What the $m1 will $v1 by day, the $b1 will $v2 by night.",
  "It is a $a1 $p1 that has no $b1, and a $a2 $m1 that has no $q1.",
  "Many will $v1 the $t1 of the $m1, but few will $v1 the $q1 of the $m1.",
  "As the $b1 knows the $p1, so the $m1 knows the $q1 of the $w1.",
  "If you would have $q1, $v1 your $t1; if you would have $q2, $v1 your $b1.",
  "Even the $a1 $b1 must $v1 a $t1, and even the $m1 must $v2 it.",
  "One $t1 for the $m1, one $t1 for the $b1, and one for the $w1.",
  "They that $v1 in $q1 shall $v2 in $q2, and they that $v2 shall rest.",
]

table Blank | letter: u8 | choices: Str {
  thing     | 't'        | "loaf coat bell boat candle sword cup seed cart net ring cake plough book"
  person    | 'm'        | "king monk miller fool priest lord widow friend master thief bride farmer"
  beast     | 'b'        | "goat hare mouse horse hen dog cat lamb bear goose crow bee fox"
  place     | 'p'        | "house field garden well wood tower barn hall river town kitchen"
  weather   | 'w'        | "rain frost wind winter harvest flood storm snow dawn"
  quality   | 'q'        | "love peace wealth grace truth hunger faith wisdom pride sorrow patience"
  adjective | 'a'        | "good wise cold small poor lean fair bold silent holy dry"
  verb      | 'v'        | "keep feed sell bless seek wash mend bury sow praise carry"
}

pub fn generate(edit rng: Rng) -> List<Passage> uses nothing {
  chosen_patterns = rng.sample(patterns, work_count * sayings_per_work)
  subjects = rng.sample(Blank.quality.choices.words().list(), work_count)
  var works = List<Passage>()
  for index, subject in subjects {
    var words = List<Text>()
    for pattern in chosen_patterns[index * sayings_per_work..(index + 1) * sayings_per_work] {
      words.append(fill_in(pattern, subject, edit rng))
    }

    works.push(Passage { title: "Of {subject[..1].upper_ascii()}{subject[1..]}", words })
  }

  works
}

// The first quality that a saying names is the subject of its work.
fn fill_in(pattern: Str, subject: Str, edit rng: Rng) -> List<Text> {
  var filled = Map<Text, Text>(), words = List<Text>()
  filled["q1"] = subject
  for word in pattern.words() {
    if not word.starts_with("$") {
      words.push(word)
      continue
    }

    name = word[1..3]
    if not filled.has(name) {
      blank = Blank.all.first_where(blank => blank.letter == name[0]) else panic("no such blank")
      unused = blank.choices.words().filter(choice => not filled.any((_, used) => used == choice))
      filled[name] = rng.choice(unused) else panic("a blank has too few choices")
    }

    words.push("{filled[name]}{word[3..]}")
  }

  words
}
