import random
import ./prose { spelled, wrapped_paragraph }

test is_lone_number {
  "7"                      => true
  "0"                      => true
  "007"                    => true
  "\u{feff} \t999\u{a0}\r" => true
  "XIV"                    => true
  "X-\nIV"                 => true
  "Seven"                  => true
  "sEVEN"                  => true
  "Seven-\nteen"           => true
  "TWENTY-ONE"             => true
  "Twenty\nOne"            => true
  "One-Hundred"            => true
  "one hundred and seven"  => true
  ""                       => false
  "1914"                   => false
  "3.5"                    => false
  "7."                     => false
  "- 7 -"                  => false
  "7th"                    => false
  "1\n2"                   => false
  "３"                     => false
  "xiv"                    => false
  "Xiv"                    => false
  "I I"                    => false
  "Seven."                 => false
  "Seven-"                 => false
  "“Seven”"                => false
  "*Seven"                 => false
  "Seven Sisters"          => false
  "Seven\nSeven"           => false
  "Twenty - One"           => false
  "Twenty. One"            => false
  "Hundred"                => false
  "One Hundred and"        => false
}

fn roman(number: Int) -> Text {
  values = [100, 90, 50, 40, 10, 9, 5, 4, 1]
  var numeral = "", left = number
  for at, letters in word_list("C XC L XL X IX V IV I") {
    numeral.add(letters.repeat(left / values[at]))
    left %= values[at]
  }

  numeral
}

test "Roman letters are a number only if they're proper, and have no D or M" {
  proper = Set.of(List.filled_by(399, below => roman(below + 1)))
  for numeral in proper { expect is_lone_number(numeral) }

  var words: List<Text> = [""]
  for _ in 0..5 {
    words = each_with_each(words, word_list("I V X L C D M"))
    for word in words { expect is_lone_number(word) == proper.has(word) }
  }
}

test "any number below a thousand can stand alone, in digits or in words" (seed: u32) {
  var rng = random.new(seed)
  for _ in 0..20 {
    number = 1 + rng.below(999)
    words = spelled(number)
    for way in ["{number}", words, words.upper_ascii(), words.lower_ascii().replace("-", " ")] {
      expect is_lone_number(wrapped_paragraph(way, edit rng))
    }
  }
}

// Returns the number's key after "Chapter", alone and in a search.
fn keys_by_place(text: Str) -> Text {
  Place.all.map(place => read(text, place)?.key else "-").join(" ")
}

test keys_by_place {
  "7"                   => "7 7 7"
  "1914"                => "1914 - 1914"
  "3.5"                 => "3.5 - 3.5"
  "3.5b"                => "- - -"
  "7\u{301}"            => "- - -"
  "7他"                 => "7 7 7"
  "3,000"               => "- - -"
  "XIV"                 => "xiv xiv xiv"
  "xiv"                 => "- - xiv"
  "IIII"                => "iiii - -"
  "MIX"                 => "- - -"
  "Twenty-one"          => "twentyone twentyone twentyone"
  "ONE-HUNDRED"         => "- - onehundred"
  "One Hundred-and-two" => "one one onehundredandtwo"
}

fn early_ends(text: Str) -> Text {
  found = readings(text, :after_chapter)
  found[..found.size - 1].filter(it => it.may_end_early()).map(it => it.key).join(" ")
}

test early_ends {
  "Twenty One"                 => "twenty"
  "Twenty-One"                 => ""
  "One Hundred"                => ""
  "One Hundred-Two"            => "onehundred"
  "One Hundred and Two"        => ""
  "One Hundred Twenty One"     => "onehundred onehundredtwenty"
  "One Hundred and Twenty One" => "onehundredandtwenty"
}

test "each ordinal is in its cardinal's place" {
  expect ordinals.size == below_hundred.size
  expect ["first", "twelfth", "nineteenth", "ninetieth", "half"].map(it => "{cardinal(it)}")
    == ["one", "twelve", "nineteen", "ninety", "half"]
}
