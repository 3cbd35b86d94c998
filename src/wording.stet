// What the text of a word suggests about its part in the layout.
import unicode

const bullets = "•◦‣▪■□●○·*-–➢➤►✓✔❖♦◆"
const roman_numerals: List<Text> = ["ii", "iii", "iv", "vi", "vii", "viii", "ix", "xi", "xii"]

// A bullet, or a label such as "3.", "b)" or "(12)". Symbol fonts have their bullets at U+F000.
pub fn is_list_marker(word: Str) -> Bool {
  if word.char_list() is [sign] {
    return bullets.contains(word) or sign is '\u{f000}'..='\u{f0ff}'
  }

  unopened = word.trim_prefix("(")
  label = unopened.strip_suffix(".") else unopened.strip_suffix(")") else return false
  is_number = 1 <= label.size <= 2 and label.bytes.all(byte => byte.is_digit())
  is_letter = label.size == 1 and label[0].is_letter() and not is_initial(word)
  is_number or is_letter or roman_numerals.has(label.lower_ascii())
}

fn is_initial(word: Str) -> Bool { word.bytes is ['A'..='Z', '.'] }

// "A." and "o" mark items too, but they're just as often part of a sentence.
pub fn may_be_list_marker(word: Str) -> Bool {
  is_list_marker(word) or is_initial(word) or word == "o"
}

expect ["•", "3.", "b)", "(12)"].all(word => is_list_marker(word))
expect not ["2027.", "I.", "a", ".", "it."].any(word => is_list_marker(word))

const closers = ascii_set(`"')]`)

// Use this to tell where a paragraph ends, and whether a row is a heading. It looks past only the
// closing marks of English, and only in their usual order.
pub fn ends_sentence(word: Str) -> Bool {
  bare = word.trim_suffix("”").trim_suffix("’").trim_chars(closers)
  [".", "!", "?", ":", "…"].any(stop => bare.ends_with(stop))
}

expect ["end.", "“Really?”", "(so.)"].all(word => ends_sentence(word))
expect not ["and", "so,", ")"].any(word => ends_sentence(word))

// Use this to tell whether two spaces may follow a word. It accepts more than `ends_sentence`,
// since it looks past any number of closing marks, of any language.
pub fn ends_with_stop(word: Str) -> Bool {
  ends_sentence(unicode.split_suffix_where(word, may_close).0)
}

pub fn only_closes(word: Str) -> Bool { word.chars.all(may_close) }

fn may_close(c: Char) -> Bool {
  c is '"' | '\''
    or unicode.category(c) is :close_punctuation | :final_punctuation | :initial_punctuation
}

expect ["end.", "so.”)", "oui!»", "ja.“"].all(word => ends_with_stop(word))
expect not ["so,”", "(so)", "»"].any(word => ends_with_stop(word))
expect ["yes!»", "so.”)"].all(word => ends_with_stop(word) and not ends_sentence(word))

pub fn is_letter_or_digit(c: Char) -> Bool { unicode.is_letter(c) or unicode.is_digit(c) }

// One letter or digit, with any punctuation.
pub fn is_one_character(word: Str) -> Bool { word.chars.filter(is_letter_or_digit).size == 1 }

pub fn begins_in_lower_case(word: Str) -> Bool {
  word.chars.first() is some(first) and unicode.is_lower(first)
}

// Only a colon is followed by lower case.
pub fn may_follow_stop(stopped: Str, next: Str) -> Bool {
  stopped.has(':') or not begins_in_lower_case(next)
}

const hyphens: [Char; 3] = ['-', '‐', '\u{ad}']

// A hyphen by itself, or two together, are a dash.
pub fn is_hyphenated(word: Str) -> Bool {
  word.char_list() is [.., letter, last] and hyphens.has(last) and not hyphens.has(letter)
}

// The word without any hyphen that it ends with.
pub fn without_hyphen(word: Str) -> Str {
  claim result == word or lacks_only_hyphen(result, word)

  word.strip_suffix("-") else word.strip_suffix("‐") else word.strip_suffix("\u{ad}") else word
}

pub spec fn lacks_only_hyphen(shown: Str, word: Str) -> Bool {
  word == shown + "-" or word == shown + "\u{2010}" or word == shown + "\u{ad}"
}

// Lines are measured on the assumption that leaving out a hyphen saves one character.
expect hyphens.all(
  hyphen => without_hyphen("re{hyphen}") == "re" and unicode.char_width(hyphen) == 1
)

// Whether a row's last word and the next that's read are the halves of a word that the printer
// broke. The second may end with a hyphen too, since a word can be broken twice.
pub fn is_broken(first: Str, second: Str) -> Bool {
  claim if result { lacks_only_hyphen(without_hyphen(first), first) }

  stem = without_hyphen(first)
  unaccented = unicode.split_suffix_where(stem, is_accent).0
  stem != first
    and unaccented.char_list() is [.., last]
    and unicode.is_letter(last)
    and second.chars.first() is some(next)
    and unicode.category(next) is :lowercase_letter
    and not has_hyphen_inside(first)
    and not has_hyphen_inside(second)
}

fn is_accent(c: Char) -> Bool { unicode.category(c) is :nonspacing_mark }

fn has_hyphen_inside(word: Str) -> Bool { without_hyphen(word).chars.any(c => hyphens.has(c)) }

// Whether the two make a word such as "4th".
pub fn is_ordinal(number: Str, ending: Str) -> Bool {
  number.bytes is [.., '0'..='9'] and ending is "st" | "nd" | "rd" | "th"
}

// A capital, with any opening quotation mark. "A" and "I" may well be words by themselves.
pub fn is_first_letter(word: Str) -> Bool {
  word.trim_prefix("“").trim_prefix("‘").trim_prefix(`"`).char_list() is [letter]
    and unicode.is_upper(letter)
    and letter is not 'A' | 'I'
}

pub fn is_in_capitals(text: Str) -> Bool {
  text.char_list().count(c => unicode.is_upper(c)) >= 3
    and not text.chars.any(c => unicode.is_lower(c))
}

expect is_in_capitals("WHAT'S ON IN 2027") and not is_in_capitals("BBC News")

const numbered_captions: List<Text> = ["figure", "fig.", "table", "photo", "map"]
const plain_captions: List<Text> = ["photo:", "picture:", "pictured:", "caption:", "above:"]

// Whether the words begin as "Figure 2." or "Photo:" does. "Figure 2 shows" begins a sentence, and
// "figure 2." ends one.
pub fn begins_caption(words: [Str]) -> Bool {
  first = words.first() else return false
  cue = first.lower_ascii()
  if cue == first { return false }
  if plain_captions.has(cue) { return true }

  number = words.get(1) else return false
  numbered_captions.has(cue)
    and number[0].is_digit()
    and (number.ends_with(".") or number.ends_with(":"))
}

expect begins_caption(["Fig.", "2:", "Beans"]) and begins_caption(["PHOTO:", "Ann"])
expect not begins_caption(["Figure", "2", "shows"]) and not begins_caption(["Table", "tennis."])
