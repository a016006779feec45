test after_marker {
  "Chapter 1", true                          => ""
  " CHAPTER XIV. The Storm", true            => "The Storm"
  "Chapter\nTwelve\nIt was dark.", false     => "It was dark."
  "Chapter Twenty-\none — Home", true        => "Home"
  "Chapter Twenty\nOne day he left.", true   => "One day he left."
  "**Chapter 2:** Away", true                => "Away"
  "Prologue", true                           => ""
  "## Epilogue: Later", true                 => "Later"
  "# Chapter 2: Epilogue", true              => ""
  "CHAPTER 2 — PROLOGUE TO WAR", true        => "TO WAR"
  "Chapter 2: Epilogue of sorts", true       => "Epilogue of sorts"
  "Chapter 9: Epilogue—Prologue", true       => ""
  "# The Storm", true                        => " The Storm"
  "# The Storm", false                       => none
  "##—Home", true                            => "—Home"
  "##\n—Home", true                          => "\n—Home"
  "#1 fan", true                             => none
  "Chapter 3 was dull.", true                => none
  "Chapter 3, Ann said, was dull.", true     => none
  "Chapter 3's end was dull.", true          => none
  "Chapter Meetings Begin", true             => none
  "Chapter", true                            => none
  "Prologues Bore Me", true                  => none
  "Chap-\nter Seven-\nteen", true            => ""
  "Chapter One-The Storm", true              => "The Storm"
  "Chapter IV-The Storm", true               => "The Storm"
  "CHAPTER 7-THE STORM", true                => "THE STORM"
  "CHAPTER I--THE STORM", true               => "THE STORM"
  "CHAPTER TWENTY-ONE", true                 => ""
  "CHAPTER TEN-\nANTS MEET", true            => none
  "Chapter One Hundred Two: Home", true      => "Home"
  "Chapter One Hundred\nTwo men came.", true => "Two men came."
  "CHAPTER ONE HUNDRED AND THEN", true       => "AND THEN"
  "Chapter 3.5b", true                       => none
  "Chapter-One", true                        => none
}

test is_just_a_number {
  "7"                      => true
  "0"                      => true
  "007"                    => true
  "\u{feff} \t999\u{a0}\r" => true
  "XIV"                    => true
  "X-\nIV"                 => true
  "Seven"                  => true
  "sEVEN"                  => true
  "Seven-\nteen"           => true
  "TWENTY-ONE"             => true
  "Twenty\nOne"            => true
  "One-Hundred"            => true
  "one hundred and seven"  => true
  ""                       => false
  "1914"                   => false
  "3.5"                    => false
  "7."                     => false
  "- 7 -"                  => false
  "7th"                    => false
  "1\n2"                   => false
  "３"                     => false
  "xiv"                    => false
  "Xiv"                    => false
  "I I"                    => false
  "Seven."                 => false
  "Seven-"                 => false
  "“Seven”"                => false
  "*Seven"                 => false
  "Seven Sisters"          => false
  "Seven\nSeven"           => false
  "Twenty - One"           => false
  "Twenty. One"            => false
  "Hundred"                => false
  "One Hundred and"        => false
}

fn roman(number: Int) -> Text {
  values = [100, 90, 50, 40, 10, 9, 5, 4, 1]
  var numeral = "", left = number
  for at, letters in word_list("C XC L XL X IX V IV I") {
    numeral.add(letters.repeat(left / values[at]))
    left %= values[at]
  }

  numeral
}

test "Roman letters are a number only if they're proper, and have no D or M" {
  proper = Set.of(List.filled_by(399, below => roman(below + 1)))
  for numeral in proper { expect is_just_a_number(numeral) }

  var words: List<Text> = [""]
  for _ in 0..5 {
    words = each_with_each(words, word_list("I V X L C D M"))
    for word in words { expect is_just_a_number(word) == proper.has(word) }
  }
}

test number_of {
  "Chapter 12.5: Home"              => "12.5"
  "Chapter 12. 5 Days"              => "12"
  "**Chapter XIV** I Go"            => "xiv"
  "Chapter Twenty One day he left." => none
  "Chapter Twenty Ten men left."    => "twenty"
  "Chapter Twenty Sixteen Candles"  => "twenty"
  "Chapter One Half"                => none
  "Chapter One Third Avenue"        => "one"
  "Chapter Two Thirds"              => none
  "Chapter Seven Half Moon"         => "seven"
  "Chapter Seven Point Blank"       => "seven"
  "CHAPTER 7 AND A HALF"            => none
  "Chapter 7-½"                     => "7 ½"
  "Chapter 7 1\u{2044}2: Home"      => "7 1/2"
  "Chapter 1 9½ Weeks"              => "1"
  "Chapter 7¹"                      => "7"
  "Chapter Twenty- one"             => "twentyone"
  "Twenty one pilots"               => "twentyone"
  "One Hundred and Then"            => "onehundred"
  "Seven- teen"                     => "seventeen"
  "Seven Teen Idols"                => "seven"
  "Chapter 3: home"                 => "3"
  "3,000 Miles"                     => none
  "3.5b"                            => none
  "Part 3"                          => none
  "Prologue: 7 Days"                => none
  "Chapter"                         => none
}

test "a long run of number words is read quickly" {
  for repeats in [19, 100_000] {
    expect number_of("Chapter 7 {"THIRD".repeat(repeats)}X") == "7"
  }
}

test lone_number {
  "CHAPTER xiv:"    => "xiv"
  "chapter-one"     => "one"
  "twenty one"      => "twentyone"
  "one hundred two" => "onehundredtwo"
  "7 ½"             => "7 ½"
  "9/11"            => none
  "twenty - one"    => none
  "7 cats"          => none
  "hundred"         => none
  "civil"           => none
  "mix"             => none
  "chapter"         => none
  ""                => none
}
