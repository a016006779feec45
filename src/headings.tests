test after_marker {
  "Chapter 1", true                          => ""
  " CHAPTER XIV. The Storm", true            => "The Storm"
  "Chapter\nTwelve\nIt was dark.", false     => "It was dark."
  "Chapter Twenty-\none — Home", true        => "Home"
  "Chapter Twenty\nOne day he left.", true   => "One day he left."
  "**Chapter 2:** Away", true                => "Away"
  "Prologue", true                           => ""
  "## Epilogue: Later", true                 => "Later"
  "# The Storm", true                        => " The Storm"
  "# The Storm", false                       => none
  "##—Home", true                            => "—Home"
  "##\n—Home", true                          => "\n—Home"
  "#1 fan", true                             => none
  "Chapter 3 was dull.", true                => none
  "Chapter 3, Ann said, was dull.", true     => none
  "Chapter 3's end was dull.", true          => none
  "Chapter Meetings Begin", true             => none
  "Chapter", true                            => none
  "Prologues Bore Me", true                  => none
  "Chap-\nter Seven-\nteen", true            => ""
  "Chapter One-The Storm", true              => "The Storm"
  "Chapter IV-The Storm", true               => "The Storm"
  "CHAPTER 7-THE STORM", true                => "THE STORM"
  "CHAPTER I--THE STORM", true               => "THE STORM"
  "CHAPTER TWENTY-ONE", true                 => ""
  "CHAPTER TEN-\nANTS MEET", true            => none
  "Chapter One Hundred Two: Home", true      => "Home"
  "Chapter One Hundred\nTwo men came.", true => "Two men came."
  "CHAPTER ONE HUNDRED AND THEN", true       => "AND THEN"
  "Chapter 3.5b", true                       => none
  "Chapter-One", true                        => none
}

test number_of {
  "Chapter 12.5: Home"              => "12.5"
  "Chapter 12. 5 Days"              => "12"
  "**Chapter XIV** I Go"            => "xiv"
  "Chapter Twenty One day he left." => "twenty"
  "Chapter Twenty- one"             => "twentyone"
  "Twenty one pilots"               => "twentyone"
  "One Hundred and Then"            => "onehundred"
  "Seven- teen"                     => "seventeen"
  "Seven Teen Idols"                => "seven"
  "Chapter 3: home"                 => "3"
  "3,000 Miles"                     => none
  "3.5b"                            => none
  "Part 3"                          => none
  "Prologue: 7 Days"                => none
  "Chapter"                         => none
}

test lone_number {
  "CHAPTER xiv:"    => "xiv"
  "chapter-one"     => "one"
  "twenty one"      => "twentyone"
  "one hundred two" => "onehundredtwo"
  "twenty - one"    => none
  "7 cats"          => none
  "hundred"         => none
  "civil"           => none
  "mix"             => none
  "chapter"         => none
  ""                => none
}
