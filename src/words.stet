// What a scribe knows about words: which are the same, and which look alike.
import unicode

// Each line is a group of words that are taken for one another. It's the same in every game.
const lookalike_lines = """
  loaf leaf oaf, bread beard broad, coat boat goat moat, bell belt bull, candle cradle handle
  sword word world, cup cap pup, seed weed reed, cart heart card, net nest nut, ring king wing
  cake lake rake, plough trough bough, book cook hook, monk monkey mink, miller killer pillar
  fool foal fowl, priest feast beast, lord lard load, widow window willow, friend fiend
  master mister monster, thief chief, bride bridge pride, farmer former framer, hare hair heir
  mouse house horse louse, hen pen wren, dog god log, cat hat rat, lamb lamp limb, bear beer pear
  goose moose noose, crow crown cow, bee sea knee, fox box ox, field shield, garden warden burden
  well wall wool, wood hood food, tower towel flower, barn bairn baron, hall hell hill
  river liver rider, town gown tomb, kitchen kitten chicken, rain ruin reign, frost forest
  wind wine mind, winter writer waiter, harvest harness, flood blood floor, storm stork story
  snow show sow, dawn down fawn, love dove glove, peace peas place, wealth health wrath
  grace grease grave, truth tooth trout, hunger anger danger, faith filth, wisdom kingdom
  sorrow sparrow marrow, patience patients penance, good gold gaunt, wise wide wild, cold old bold
  small stale tall, poor pure proud, lean mean clean, fair far foul, silent silken silver
  holy hairy holey, dry wry sly, keep weep reap, feed fear heed, sell smell spell, bless dress press
  seek soak see, wash watch wish, mend bend lend, bury buy burn, praise raise prize
  carry marry curry, give grieve forgive, have hate save, trust thrust truss, rest rust roast
  fears feeds hears, knows gnaws shows, comes calls clings, day hay dry, night might light knight
  first fist, last least lost, many any, better bitter butter, worth worse, more mere
  not now, never ever, no so, in on, he she we, your our, will shall, when where, then than
  there here, they thy, that what, is was, of off, for from, and or, with without, must might
  would could should, before below, after alter, one none, few foe, all ill, it if, by my
  man men, life wife, live lie, time tide, way war, hand land sand, head herd, death debt dearth
  earth hearth, heaven haven, sun son sin, moon moor, star stair, fire fir, water wafer, soul soil
  eye ewe, his this, her their, him them, these those, are were, had has, made mad, said sad
  great grey, little brittle, long lone, young yon, dark dank, sweet sweat, through though
  """

const lookalike_groups: List<List<Text>> = groups_in(lookalike_lines)

fn groups_in(lines: Str) -> List<List<Text>> {
  lines.replace("\n", ",").split(',').map(group => group.words().map(word => "{word}"))
}

// A word as it's written, such as `"Bread,`, in its three parts.
data Parts { opening: Str, letters: Str, closing: Str }

fn parts(word: Str) -> Parts {
  (opening, rest) = unicode.split_prefix_where(word, c => unicode.is_punctuation_or_symbol(c))
  if rest.is_empty() { return Parts { opening: "", letters: word, closing: "" } }
  (letters, closing) = unicode.split_suffix_where(rest, c => unicode.is_punctuation_or_symbol(c))
  Parts { opening, letters, closing }
}

// The word without its capitals and punctuation. `lower` would leave İ's dot over the i, and
// `lower_simple` would spell a final sigma wrongly.
pub fn bare(word: Str) -> Text {
  letters = parts(word).letters
  if letters.is_ascii() { return letters.lower_ascii() }
  unicode.lower(letters.replace("İ", "i").replace("I\u{307}", "i"))
}

pub fn are_same(a: Str, b: Str) -> Bool { a == b or bare(a) == bare(b) }

pub fn ends_sentence(word: Str) -> Bool { parts(word).closing.find_in(sentence_ends) is not none }

const sentence_ends = ascii_set(".!?")

// Gives a bare word the capitals and the punctuation of the word that it replaces.
pub fn dressed_like(model: Str, bare_word: Str) -> Text {
  Parts { opening, letters, closing } = parts(model)
  chars = letters.char_list()
  if chars.count(c => unicode.is_upper(c)) >= 2 and not chars.any(c => unicode.is_lower(c)) {
    return "{opening}{unicode.upper(bare_word)}{closing}"
  }

  has_capital = chars.first() is some(first) and unicode.is_upper(first)
  "{opening}{if has_capital { capitalized(bare_word) } else { bare_word }}{closing}"
}

pub fn capitalized(word: Str) -> Text {
  (first, size) = word.decode_char(0) else return ""
  "{unicode.title_char(first)}{word[size..]}"
}

// The words that a bare word could be taken for: its usual lookalikes, and any of the nearby bare
// words that's one letter away. The nearby ones work in any language.
pub fn lookalikes(word: Str, nearby: [Text]) -> List<Text> {
  var found = nearby.filter(other => are_one_letter_apart(word, other))
  for group in lookalike_groups {
    if group.has(word) { found.extend(group.filter(other => other != word)) }
  }

  found
}

// Whether one of two words that stand near each other could be misread as the other.
pub fn look_alike(a: Str, b: Str) -> Bool {
  others = spellings(b)
  spellings(a).any(word => lookalikes(word, others).any(lookalike => others.has(lookalike)))
}

// The bare words that a written one may stand for. In capitals, ß becomes SS.
fn spellings(word: Str) -> List<Text> {
  if word.contains("SS") { [bare(word), bare(word.replace("SS", "ß"))] } else { [bare(word)] }
}

fn are_one_letter_apart(a: Str, b: Str) -> Bool {
  left = a.char_list()
  right = b.char_list()
  shorter = min(left.size, right.size)
  if a == b or shorter < 2 { return false }

  var same_start = 0, same_end = 0
  while same_start < shorter and left[same_start] == right[same_start] { same_start += 1 }
  while same_start + same_end < shorter
      and left[left.size - 1 - same_end] == right[right.size - 1 - same_end] {
    same_end += 1
  }

  max(left.size, right.size) - same_start - same_end == 1
}
