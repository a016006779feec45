test after_marker {
  "Chapter 1", true                          => ""
  " CHAPTER XIV. The Storm", true            => "The Storm"
  "Chapter\nTwelve\nIt was dark.", false     => "It was dark."
  "Chapter Twenty-\none — Home", true        => "Home"
  "Chapter Twenty\nOne day he left.", true   => "One day he left."
  "**Chapter 2:** Away", true                => "Away"
  "Prologue", true                           => ""
  "## Epilogue: Later", true                 => "Later"
  "# Chapter 2: Epilogue", true              => ""
  "CHAPTER 2 — PROLOGUE TO WAR", true        => "TO WAR"
  "Chapter 2: Epilogue of sorts", true       => "Epilogue of sorts"
  "Chapter 9: Epilogue—Prologue", true       => ""
  "# The Storm", true                        => " The Storm"
  "# The Storm", false                       => none
  "##—Home", true                            => "—Home"
  "##\n—Home", true                          => "\n—Home"
  "#1 fan", true                             => none
  "Chapter 3 was dull.", true                => none
  "Chapter 3, Ann said, was dull.", true     => none
  "Chapter 3's end was dull.", true          => none
  "Chapter Meetings Begin", true             => none
  "Chapter", true                            => none
  "Prologues Bore Me", true                  => none
  "Chap-\nter Seven-\nteen", true            => ""
  "Chapter One-The Storm", true              => "The Storm"
  "Chapter IV-The Storm", true               => "The Storm"
  "CHAPTER 7-THE STORM", true                => "THE STORM"
  "CHAPTER I--THE STORM", true               => "THE STORM"
  "CHAPTER TWENTY-ONE", true                 => ""
  "CHAPTER TEN-\nANTS MEET", true            => none
  "Chapter One Hundred Two: Home", true      => "Home"
  "Chapter One Hundred\nTwo men came.", true => "Two men came."
  "CHAPTER ONE HUNDRED AND THEN", true       => "AND THEN"
  "Chapter 3.5b", true                       => none
  "Chapter-One", true                        => none
}

test number_of {
  "Chapter 12.5: Home"              => "12.5"
  "Chapter 12. 5 Days"              => "12"
  "**Chapter XIV** I Go"            => "xiv"
  "Chapter Twenty One day he left." => none
  "Chapter Twenty Ten men left."    => "twenty"
  "Chapter Twenty Sixteen Candles"  => "twenty"
  "Chapter One Half"                => none
  "Chapter One Third Avenue"        => "one"
  "Chapter Two Thirds"              => none
  "Chapter Seven Half Moon"         => "seven"
  "Chapter Seven Point Blank"       => "seven"
  "CHAPTER 7 AND A HALF"            => none
  "Chapter 7-½"                     => "7 ½"
  "Chapter 7 1\u{2044}2: Home"      => "7 1/2"
  "Chapter 1 9½ Weeks"              => "1"
  "Chapter 7¹"                      => "7"
  "Chapter Twenty- one"             => "twentyone"
  "Twenty one pilots"               => "twentyone"
  "One Hundred and Then"            => "onehundred"
  "Seven- teen"                     => "seventeen"
  "Seven Teen Idols"                => "seven"
  "Chapter 3: home"                 => "3"
  "3,000 Miles"                     => none
  "3.5b"                            => none
  "Part 3"                          => none
  "Prologue: 7 Days"                => none
  "Chapter"                         => none
}

test "a long run of number words is read quickly" {
  for repeats in [19, 100_000] {
    expect number_of("Chapter 7 {"THIRD".repeat(repeats)}X") == "7"
  }
}

test only_number_in {
  "CHAPTER xiv:"    => "xiv"
  "chapter-one"     => "one"
  "twenty one"      => "twentyone"
  "one hundred two" => "onehundredtwo"
  "7 ½"             => "7 ½"
  "9/11"            => none
  "twenty - one"    => none
  "7 cats"          => none
  "hundred"         => none
  "civil"           => none
  "mix"             => none
  "chapter"         => none
  ""                => none
}
