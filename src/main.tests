// These tests run the real main on a simulated machine.
import server/scenarios { CommandResult, run_command, start_command, write_file }

fn with_drafts(before: Str, after: Str, scene: fn()) {
  scenarios.run(main, autostart: false, () => {
    write_file("old", before)
    write_file("new", after)
    scene()
  })
}

fn printed(lines: Str) -> CommandResult { CommandResult { stdout: "{lines}\n" } }

fn refused(exit_code: Int, message: Str) -> CommandResult {
  CommandResult { exit_code, stderr: "survived: {message}\n" }
}

// Returns a draft that has these paragraphs, which are given with bars between them.
fn paragraphs(barred: Str) -> Text { "{barred.replace("|", "\n\n")}\n" }

const old_text = paragraphs("Ann woke. It rained. She left.|Bo waited. He slept.")
const new_text = paragraphs("Bo waited. Ann\nwoke. It snowed.|She left. He slept. The end.")

const old_book = "Chapter 1\n\nAnn woke. She left.\n\nChapter 2\n\nBo waited. He slept. It rained."
const new_book = """
  Prologue

  All new.

  Chapter 1

  Bo waited. He slept. It rained.

  Chapter 2: A Title That Goes On for Much Too Long

  Ann woke. She left.
  """

// Counts for passages, and the most rewritten stretch

test "counts for the whole draft and for passages" with scenarios {
  with_drafts(old_text, new_text, () => {
    expect run_command("compare old new -p 1-2 --passage 2-4 -p 3 -p 5-6") == printed("""
      The old draft has 5 sentences, and the new one has 6.

      Stretch      Sentences  Length  Survived  Share
      Whole draft        1-6       6         3    50%
      Passage            1-2       2         1    50%
      Passage            2-4       3         2    66%
      Passage            3-3       1         0     0%
      Passage            5-6       2         1    50%
      """)
  })
}

test "either draft may be empty" with scenarios {
  with_drafts("One.", "", () => {
    expect run_command("compare old new") == printed("""
      The old draft has 1 sentence, and the new one has 0.

      Stretch      Sentences  Length  Survived  Share
      Whole draft          -       0         0      -
      """)
    expect run_command("compare new old") == printed("""
      The old draft has 0 sentences, and the new one has 1.

      Stretch      Sentences  Length  Survived  Share
      Whole draft        1-1       1         0     0%
      """)
  })
}

test "a passage that isn't in the draft is refused" with scenarios {
  with_drafts(old_text, new_text, () => {
    expect run_command("compare old new -p 1-2 -p 6-7")
      == refused(1, "there's no passage 6-7: the new draft has 6 sentences")
    for passage in ["0-2", "3-2", "1-", "x", "1-2-3", "1-99999999999999999999"] {
      result = run_command("compare old new -p {passage}")
      expect result.exit_code == 2 and result.stdout == ""
      expect result.stderr.contains("must be FIRST-LAST")
    }
  })
}

test "a passage that ends one sentence too late is refused" with scenarios {
  with_drafts("Ann woke.\n", "Ann woke. Bob ran.\n", () => {
    expect run_command("compare old new -p 1-2 -p 2-3")
      == refused(1, "there's no passage 2-3: the new draft has 2 sentences")
  })
}

test "the most rewritten stretch is shown by its first and last sentences" with scenarios {
  with_drafts(old_book, new_book, () => {
    expect run_command("compare old new --rewritten 3") == printed("""
      The old draft has 5 sentences, and the new one has 7.

      Stretch         Sentences  Length  Survived  Share
      Whole draft           1-7       7         3    42%
      Most rewritten        4-6       3         1    33%

      The most rewritten stretch of 3 sentences
        from 4 (Chapter 1): It rained.
        to 6 (Chapter 2: A Title That Goes On for…): Ann woke.
      """)
    expect run_command("compare old new -r 7").stdout.contains("Most rewritten        1-7")
    expect run_command("compare old new -r 8")
      == refused(1, "there's no stretch of 8 sentences: the new draft has 7")
    expect run_command("compare old new -r 0").exit_code == 2
  })
}

test "a draft with no chapters has a most rewritten stretch too" with scenarios {
  with_drafts(old_text, new_text, () => {
    expect run_command("compare old new -r 1").stdout
      .ends_with("of 1 sentence\n  from 3: It snowed.\n  to 3: It snowed.\n")
  })
}

test "each length gets its own most rewritten stretch" with scenarios {
  after = "Ann woke. Rain fell. Bob ran. Cal hid. Snow came. Dee sang. Ice formed.\n"
  with_drafts("Ann woke. Bob ran. Cal hid. Dee sang.\n", after, () => {
    expect run_command("compare old new -r 1 -r 3") == printed("""
      The old draft has 4 sentences, and the new one has 7.

      Stretch         Sentences  Length  Survived  Share
      Whole draft           1-7       7         4    57%
      Most rewritten        2-2       1         0     0%
      Most rewritten        5-7       3         1    33%

      The most rewritten stretch of 1 sentence
        from 2: Rain fell.
        to 2: Rain fell.

      The most rewritten stretch of 3 sentences
        from 5: Snow came.
        to 7: Ice formed.
      """)
  })
}

test "a chapter's first sentence is shown with that chapter" with scenarios {
  start = "Chapter 1|Ann woke. Bob ran.|Chapter 2"
  after = paragraphs("{start}|Rain fell. Snow came. Cal hid.")
  with_drafts(paragraphs("{start}|Cal hid."), after, () => {
    expect run_command("compare old new -r 2") == printed("""
      The old draft has 3 sentences, and the new one has 5.

      Stretch         Sentences  Length  Survived  Share
      Whole draft           1-5       5         3    60%
      Most rewritten        3-4       2         0     0%

      The most rewritten stretch of 2 sentences
        from 3 (Chapter 2): Rain fell.
        to 4 (Chapter 2): Snow came.
      """)
  })
}

// Retyped drafts

test "a draft with straight quotes, three dots and hyphens for dashes survives" with scenarios {
  before = """
    Chapter 1

    “I don’t know,” she said. “Wait…” He stopped—and turned. It was 1914–18.

    Chapter 2

    ‘Go home.’ „Geh.“ “Now.” The rain fell.
    """
  after = """
    Chapter 1

    "I don't know," she said. "Wait..." He stopped--
    and turned. It was 1914-18.

    Chapter 2

    'Go home.' "Geh." 'Now.' The rain fell!
    """
  with_drafts(before, after, () => {
    expect run_command("compare old new") == printed("""
      The old draft has 8 sentences, and the new one has 8.

      Stretch      Sentences  Length  Survived  Share
      Whole draft        1-8       8         7    87%
      Chapter 1          1-4       4         4   100%
      Chapter 2          5-8       4         3    75%
      """)
  })
}

test "dialogue survives when its quotes move or change" with scenarios {
  before = paragraphs("“Go home. It is late.”|“Why?” said Ann. Its cold. “I will stay.”")
  after =
    paragraphs("“Please. Go home. It is late. Now.”|‘Why?’ said Ann. It’s cold. ‘I will stay!’")
  with_drafts(before, after, () => {
    expect run_command("changes old new -f") == printed("""
      The old draft has 5 sentences, and the new one has 7.
      4 stayed, 0 moved, 1 cut, 3 new.

      New 1:
        “Please.
      New 4:
        Now.”
      Cut old 5:
        “I will stay.”
      New 7:
        ‘I will stay!’
      """)
    expect run_command("compare old new -p 1-4").stdout
      .ends_with("Passage            1-4       4         2    50%\n")
  })
}

test "a draft with separate accents survives, but one without them doesn't" with scenarios {
  before = "We met É. Zola there. TWO CAFÉS. They shut. Zoë left the café.\n"
  after = "We met E\u{301}. Zola there. TWO CAFE\u{301}S. They shut. Zoe\u{308} left the cafe.\n"
  with_drafts(before, after, () => {
    expect run_command("compare old new -p 1-3 -p 4-4") == printed("""
      The old draft has 4 sentences, and the new one has 4.

      Stretch      Sentences  Length  Survived  Share
      Whole draft        1-4       4         3    75%
      Passage            1-3       3         3   100%
      Passage            4-4       1         0     0%
      """)
  })
}

test "a non-breaking hyphen acts as any other, and is shown as typed" with scenarios {
  before = paragraphs("Twenty|A well-known man came.|Twenty\u{2011}One|Ann woke. Bob ran.")
  first = "Chapter Twenty|A well\u{2011}known man came. Rain fell."
  with_drafts(before, paragraphs("{first}|Chapter Twenty\u{2011}One|Ann woke. Snow came."), () => {
    for query in ["twenty-one", "twenty\u{2011}one"] {
      expect run_command("changes old new -c {query}") == printed("""
        The old draft has 3 sentences, and the new one has 4.
        2 stayed, 0 moved, 1 cut, 2 new.

        Old chapter  Length  Stayed  Moved  Cut  Now in
        Twenty            1       1      0    0  Chapter Twenty
        Twenty\u{2011}One        2       1      0    1  Chapter Twenty\u{2011}One

        Cut old 3 (Twenty\u{2011}One): Bob ran.
        New 4 (Chapter Twenty\u{2011}One): Snow came.
        """)
    }
  })
}

test "quotes, dots and dashes are shown as they were typed" with scenarios {
  text = paragraphs(`“Wait…” He stopped—and turned.|"Wait..." He stopped--and turned.`)
  with_drafts("", text, () => {
    expect run_command("sentences new") == printed("""
      1  “Wait…”
      2  He stopped—and turned.
      3  "Wait..."
      4  He stopped--and turned.
      """)
  })
}

// Where sentences and chapters begin

test "sentences are listed with the numbers that passages use" with scenarios {
  with_drafts("", new_book, () => {
    expect run_command("sentences old") == CommandResult {}
    expect run_command("sentences new") == printed("""
      [Prologue]
      1  All new.
      [Chapter 1]
      2  Bo waited.
      3  He slept.
      4  It rained.
      [Chapter 2: A Title That Goes On for Much Too Long]
      5  A Title That Goes On for Much Too Long
      6  Ann woke.
      7  She left.
      """)
  })
}

test "every chapter is counted unless something else is asked" with scenarios {
  with_drafts(old_book, new_book, () => {
    expect run_command("compare old new") == printed("""
      The old draft has 5 sentences, and the new one has 7.

      Stretch                               Sentences  Length  Survived  Share
      Whole draft                                 1-7       7         3    42%
      Prologue                                    1-1       1         0     0%
      Chapter 1                                   2-4       3         3   100%
      Chapter 2: A Title That Goes On for…        5-7       3         2    66%
      """)
    expect run_command("compare old new --chapter 1 -c prologue") == printed("""
      The old draft has 5 sentences, and the new one has 7.

      Stretch      Sentences  Length  Survived  Share
      Whole draft        1-7       7         3    42%
      Chapter 1          2-4       3         3   100%
      Prologue           1-1       1         0     0%
      """)
    expect run_command("compare old new -c 3")
      == refused(1, `no chapter of the new draft has "3" in its heading`)
  })
}

test "a marker takes its number, and leaves the rest as sentences" with scenarios {
  front = "Chapter IIII|Ann woke.|Chapter xiv|Chapter 3.5b|Chapter 4, In Which|Chapter 7 1/2"
  back = "Bob ran.|Chapter One Hundred\nTwo men came.|Chap-\nter Seven-\nteen: Home|Cal hid."
  with_drafts("", paragraphs("{front}|{back}"), () => {
    expect run_command("sentences new") == printed("""
      [Chapter IIII]
      1  Ann woke.
      2  Chapter xiv
      3  Chapter 3.5b
      4  Chapter 4, In Which
      [Chapter 7 1/2]
      5  1/2
      6  Bob ran.
      [Chapter One Hundred Two men came.]
      7  Two men came.
      [Chapter Seventeen: Home]
      8  Home
      9  Cal hid.
      """)
  })
}

test "chapters that are headed by just a number get their rows" with scenarios {
  before = paragraphs("1|Ann woke. Bob ran.|2|Cal hid. Dee sang.")
  with_drafts(before, paragraphs("I|Ann woke. Bob ran.|II|Rain fell. Cal hid. Dee sang."), () => {
    expect run_command("compare old new") == printed("""
      The old draft has 4 sentences, and the new one has 5.

      Stretch      Sentences  Length  Survived  Share
      Whole draft        1-5       5         4    80%
      I                  1-2       2         2   100%
      II                 3-5       3         2    66%
      """)
  })
}

test "lone numbers come in any form and order, and mix with a prologue" with scenarios {
  front = "The Ferry|Prologue|It began.|        3|She ran.|TWENTY-ONE|He hid.|XIV|2|Rain fell."
  back = "one hundred and seven|Ice formed.|999|Snow came.|Epilogue|It ended."
  with_drafts("", paragraphs("{front}|{back}"), () => {
    expect run_command("sentences new") == printed("""
      [Opening]
      1  The Ferry
      [Prologue]
      2  It began.
      [3]
      3  She ran.
      [TWENTY-ONE]
      4  He hid.
      [2]
      5  Rain fell.
      [one hundred and seven]
      6  Ice formed.
      [999]
      7  Snow came.
      [Epilogue]
      8  It ended.
      """)
  })
}

test "what only looks like a lone number stays a sentence" with scenarios {
  after = paragraphs("1|1914|3.5|CIVIL|IIII|xiv|Seven.|“Seven”|Seven Sisters|2|She ran.")
  with_drafts("", after, () => {
    expect run_command("sentences new") == printed("""
      [1]
      1  1914
      2  3.5
      3  CIVIL
      4  IIII
      5  xiv
      6  Seven.
      7  “Seven”
      8  Seven Sisters
      [2]
      9  She ran.
      """)
  })
}

test "moving a numbered chapter moves none of the numbers" with scenarios {
  before = paragraphs("One|Ann woke. Bob ran. Cal hid.|Two|Dee sang. Eve left.|Three|It rained.")
  after = paragraphs("One|It rained.|Two|Ann woke. Bob ran. Cal hid.|Three|Dee sang. Snow came.")
  with_drafts(before, after, () => {
    expect run_command("changes old new") == printed("""
      The old draft has 6 sentences, and the new one has 6.
      4 stayed, 1 moved, 1 cut, 1 new.

      Old chapter  Length  Stayed  Moved  Cut  Now in
      One               3       3      0    0  Two
      Two               2       1      0    1  Three
      Three             1       0      1    0  One

      Moved 1 (One) from old 6 (Three): It rained.
      Cut old 5 (Two): Eve left.
      New 6 (Three): Snow came.
      """)
  })
}

test "a late Chapter keeps the numbers of its own draft as sentences" with scenarios {
  start = "1|Ann woke.|2|Bob ran."
  with_drafts(paragraphs("{start}|3|Cal hid."), paragraphs("{start}|Chapter 2|Cal hid."), () => {
    expect run_command("changes old new") == printed("""
      The old draft has 3 sentences, and the new one has 5.
      3 stayed, 0 moved, 0 cut, 2 new.

      Old chapter  Length  Stayed  Moved  Cut  Now in
      1                 1       1      0    0  Opening
      2                 1       1      0    0  Opening
      3                 1       1      0    0  Chapter 2

      New 1 (Opening): 1
      New 3 (Opening): 2
      """)
  })
}

test "an unlisted abbreviation ends a sentence, and a stray marker turns off lone numbers"
    with scenarios {
  front = "1|Det. Cole met Dr. J. Orr. It cost 3.50, e.g. Ann’s fare.|* * *"
  back = "2|We were broke. Chapter 11.|“Why?” she asked. 他走了。她笑了！"
  with_drafts("", paragraphs("{front}|{back}"), () => {
    expect run_command("sentences new") == printed("""
      [Opening]
      1  1
      2  Det.
      3  Cole met Dr. J. Orr.
      4  It cost 3.50, e.g. Ann’s fare.
      5  2
      6  We were broke.
      [Chapter 11.]
      7  “Why?” she asked.
      8  他走了。
      9  她笑了！
      """)
  })
}

test "numbers under a # heading stay sentences" with scenarios {
  with_drafts("", paragraphs("# The Storm|I|She ran.|II|He hid."), () => {
    expect run_command("sentences new") == printed("""
      [The Storm]
      1  The Storm
      2  I
      3  She ran.
      4  II
      5  He hid.
      """)
  })
}

test "the number in a # heading is a sentence, so renumbering it changes a count" with scenarios {
  before = paragraphs("# 1|Ann woke.|# 2|Bob ran.")
  with_drafts(before, paragraphs("# 3|Ann woke.|# 4|Bob ran."), () => {
    expect run_command("compare old new") == printed("""
      The old draft has 4 sentences, and the new one has 4.

      Stretch      Sentences  Length  Survived  Share
      Whole draft        1-4       4         2    50%
      3                  1-2       2         1    50%
      4                  3-4       2         1    50%
      """)
  })
}

test "a subheading doesn't cut its chapter short" with scenarios {
  first = "# Chapter 1|## The Storm|Ann woke.|## 2|Rain fell."
  after = paragraphs("{first}|# Chapter 2|Bob ran.|## Later|Cal hid. Dee sang.")
  with_drafts("Ann woke. Bob ran.\n", after, () => {
    expect run_command("compare old new -c 1 -c 2") == printed("""
      The old draft has 2 sentences, and the new one has 8.

      Stretch      Sentences  Length  Survived  Share
      Whole draft        1-8       8         2    25%
      Chapter 1          1-4       4         1    25%
      Chapter 2          5-8       4         1    25%
      """)
    expect run_command("changes old new -c storm")
      == refused(1, `no chapter of the new draft has "storm" in its heading`)
  })
}

test "only a # Chapter, Prologue or Epilogue has subheadings" with scenarios {
  front = "# The Ferry|## Prologue|### Dawn|It began."
  middle = "### Chapter 1|#### Noon|Ann woke.|##### Still Noon|Bob ran."
  back = "### Interlude|Cal hid.|#### Night|Dee sang.|Chapter 2|Eve left.|## Later|It ended."
  with_drafts("", paragraphs("{front}|{middle}|{back}"), () => {
    expect run_command("sentences new") == printed("""
      [The Ferry]
       1  The Ferry
      [Prologue]
       2  Dawn
       3  It began.
      [Chapter 1]
       4  Noon
       5  Ann woke.
       6  Still Noon
       7  Bob ran.
      [Interlude]
       8  Interlude
       9  Cal hid.
      [Night]
      10  Night
      11  Dee sang.
      [Chapter 2]
      12  Eve left.
      [Later]
      13  Later
      14  It ended.
      """)
  })
}

// Finding chapters

test "a missing chapter is refused even if another one is found" with scenarios {
  with_drafts("She ran.\n", paragraphs("Chapter 1|She ran.|Chapter 2|He hid."), () => {
    expect run_command("compare old new -c 1 -c epilogue")
      == refused(1, `no chapter of the new draft has "epilogue" in its heading`)
  })
}

test "words find the opening, a hyphenated title and an accented one" with scenarios {
  front = "For Ann.|Chapter 1: Home-\nward|Bob ran.|Chapter 2: The Cafe|Cal hid."
  after = paragraphs("{front}|Chapter 3: The Café at the End of the Long Road|Dee sang.")
  with_drafts("For Ann. Bob ran.\n", after, () => {
    expect run_command("compare old new -c opening -c homeward -c ward -c CAFÉ") == printed("""
      The old draft has 2 sentences, and the new one has 7.

      Stretch                               Sentences  Length  Survived  Share
      Whole draft                                 1-7       7         2    28%
      Opening                                     1-1       1         1   100%
      Chapter 1: Home- ward                       2-3       2         1    50%
      Chapter 1: Home- ward                       2-3       2         1    50%
      Chapter 3: The Café at the End of t…        6-7       2         0     0%
      """)
  })
}

test "a number finds the chapter whose heading starts with it" with scenarios {
  front = "Chapter 1\nShe had 7 cats.|# 3. Home|All slept.|Chapter 5: Civil War|Guns spoke."
  middle = "Chapter 7|Snow came.|Chapter 12|Ice formed.|Chapter 12.5|Rain fell."
  back = "Chapter Twenty - One Last Chance|He hid.|Chapter Twenty-One|She ran."
  before = "She had 7 cats. All slept. Rain fell. He hid. She ran.\n"
  with_drafts(before, paragraphs("{front}|{middle}|{back}"), () => {
    queries = `-c 7 -c 3 -c 5 -c "chapter 12" -c 12.5 -c twenty -c twenty-one -c civil`
    expect run_command("compare old new {queries}") == printed("""
      The old draft has 5 sentences, and the new one has 12.

      Stretch                           Sentences  Length  Survived  Share
      Whole draft                            1-12      12         5    41%
      Chapter 7                               7-7       1         0     0%
      3.                                      2-4       3         1    33%
      Chapter 5: Civil War                    5-6       2         0     0%
      Chapter 12                              8-8       1         0     0%
      Chapter 12.5                            9-9       1         1   100%
      Chapter Twenty - One Last Chance      10-11       2         1    50%
      Chapter Twenty-One                    12-12       1         1   100%
      Chapter 5: Civil War                    5-6       2         0     0%
      """)
  })
}

test "a chapter's number isn't found in another chapter's heading" with scenarios {
  text = paragraphs("Chapter 1\nShe had 7 cats.|Chapter 12.5|He hid.|Chapter Twenty-One|She ran.")
  with_drafts("She ran.\n", text, () => {
    for number in ["twenty", "5", "7"] {
      expect run_command("compare old new -c {number}")
        == refused(1, "no chapter of the new draft has \"{number}\" in its heading")
    }
  })
}

test "a lone number's chapter is found by all of that number" with scenarios {
  front = "7|She ran.|17|He hid.|Seven|Rain fell."
  after = paragraphs("{front}|XIV|Ice formed. Snow came.|Twenty-One|The sun rose.")
  with_drafts("She ran. Rain fell. Snow came.\n", after, () => {
    queries = `-c 7 -c "chapter 7" -c seven -c xiv -c twenty-one`
    expect run_command("compare old new {queries}") == printed("""
      The old draft has 3 sentences, and the new one has 6.

      Stretch      Sentences  Length  Survived  Share
      Whole draft        1-6       6         3    50%
      7                  1-1       1         1   100%
      7                  1-1       1         1   100%
      Seven              3-3       1         1   100%
      XIV                4-5       2         1    50%
      Twenty-One         6-6       1         0     0%
      """)
    expect run_command(`changes old new -c "chapter 17"`).stdout
      .ends_with("3 new.\n\nNew 2 (17): He hid.\n")

    write_file("old", "She ran.\n")
    expect run_command("compare old new -c twenty")
      == refused(1, `no chapter of the new draft has "twenty" in its heading`)
  })
}

test "a chapter that's titled Prologue or Epilogue keeps its number" with scenarios {
  front = "Chapter 1: Prologue To War|Ann woke.|Chapter 2: Epilogue|Bob ran. Cal hid."
  with_drafts("Ann woke. Bob ran.\n", paragraphs("{front}|Chapter 3|Epilogue|Dee sang."), () => {
    expect run_command("compare old new -c 2 -c epilogue -c chapter") == printed("""
      The old draft has 2 sentences, and the new one has 5.

      Stretch                     Sentences  Length  Survived  Share
      Whole draft                       1-5       5         2    40%
      Chapter 2: Epilogue               3-4       2         1    50%
      Chapter 2: Epilogue               3-4       2         1    50%
      Epilogue                          5-5       1         0     0%
      Chapter 1: Prologue To War        1-2       2         1    50%
      Chapter 2: Epilogue               3-4       2         1    50%
      """)
  })
}

test "a number doesn't find a heading in which it goes on" with scenarios {
  sevens = "Chapter 7|Ann woke.|Chapter 7½|Bob ran.|Chapter 7 1/2|Cal hid."
  twenty = "Chapter Twenty: One Last Chance|Eve left."
  others = "Chapter Twenty-First|Dee sang.|Chapter Twenty One, In Which|It rained."
  with_drafts("Ann woke. Eve left.\n", paragraphs("{sevens}|{twenty}|{others}"), () => {
    expect run_command("compare old new -c 7 -c 7½ -c twenty -c twenty-first") == printed("""
      The old draft has 2 sentences, and the new one has 10.

      Stretch                          Sentences  Length  Survived  Share
      Whole draft                           1-10      10         2    20%
      Chapter 7                              1-1       1         1   100%
      Chapter 7½                             2-2       1         0     0%
      Chapter Twenty: One Last Chance        5-6       2         1    50%
      Chapter Twenty-First                   7-8       2         0     0%
      """)
  })
}

test "words find a heading that no number does" with scenarios {
  romans = "Chapter IIII|Ann woke.|# Chapter xiv|Bob ran."
  digits = "Chapter 7 Hundred Acres|Cal hid.|Chapter 7 1/2|Dee sang."
  spelled = "Chapter Seven First Light|Rain fell.|Chapter Seven Point Five|Snow came."
  after = paragraphs("{romans}|{digits}|{spelled}|Chapter Twenty One, In Which|Eve left.")
  with_drafts("Ann woke. Cal hid. Eve left.\n", after, () => {
    queries = `-c iiii -c xiv -c 7 -c "7 1/2" -c seven -c "twenty one in which"`
    expect run_command("compare old new {queries}") == printed("""
      The old draft has 3 sentences, and the new one has 13.

      Stretch                       Sentences  Length  Survived  Share
      Whole draft                        1-13      13         3    23%
      Chapter IIII                        1-1       1         1   100%
      Chapter xiv                         2-3       2         0     0%
      Chapter 7 Hundred Acres             4-5       2         1    50%
      Chapter 7 1/2                       6-7       2         0     0%
      Chapter Seven First Light           8-9       2         0     0%
      Chapter Twenty One, In Which      12-13       2         1    50%
      """)
  })
}

test "no number finds a heading whose number may end in either of two places" with scenarios {
  with_drafts("Ann woke.\n", paragraphs("Chapter Twenty One, In Which|Ann woke."), () => {
    expect run_command(`compare old new -c "twenty one"`)
      == refused(1, `no chapter of the new draft has "twenty one" in its heading`)
  })
}

test "a number is refused if the draft has only a longer or a shorter one" with scenarios {
  after = paragraphs("Chapter One Hundred Twenty-One, In Which|Ann woke.")
  with_drafts("Ann woke.\n", after, () => {
    expect run_command(`compare old new -c "one hundred"`)
      == refused(1, `no chapter of the new draft has "one hundred" in its heading`)

    write_file("new", paragraphs("Chapter 7|Ann woke."))
    expect run_command("changes old new -c 7½")
      == refused(1, `no chapter of the new draft has "7½" in its heading`)
  })
}

// What was cut, moved and added

test "changes counts the sentences that stayed, moved, were cut and are new" with scenarios {
  with_drafts(old_text, new_text, () => {
    expect run_command("changes old new").stdout.lines()[..2] == [
      "The old draft has 5 sentences, and the new one has 6.",
      "3 stayed, 1 moved, 1 cut, 2 new.",
    ]
    expect run_command("changes old old") == printed("""
      The old draft has 5 sentences, and the new one has 5.
      5 stayed, 0 moved, 0 cut, 0 new.
      """)
    expect run_command("changes old lost") == refused(2, `"lost": no such file or folder`)
    write_file("binary", [u8(0xff), 0xfe])
    expect run_command("changes binary new") == refused(2, `"binary": it isn't UTF-8 text`)
  })
}

const four_chapters = """
  Chapter 1

  The ferry was late. Mara counted the gulls. Nobody came. She walked.

  Chapter 2

  The dream began. "Yes." The dream ended.

  Chapter 3

  The house smelled of salt. Mr. Orr had left. The clock had stopped. She slept.

  Chapter 4

  "Yes." It rained. The roof leaked. She fetched a pail.
  """

const three_chapters = """
  Chapter 1

  "Yes." It rained. The roof dripped. She fetched a pail.

  Chapter 2

  The ferry was late. Mara counted the gulls. Nobody came. She walked.

  Chapter 3

  The house smelled of salt. The door stood open. A kettle was warm. The clock had stopped. She slept.
  """

const changes_table = """
  The old draft has 15 sentences, and the new one has 13.
  7 stayed, 3 moved, 5 cut, 3 new.

  Old chapter  Length  Stayed  Moved  Cut  Now in
  Chapter 1         4       4      0    0  Chapter 2
  Chapter 2         3       0      0    3  -
  Chapter 3         4       3      0    1  Chapter 3
  Chapter 4         4       0      3    1  Chapter 1
  """

test "changes has a row for each old chapter, and the passages in reading order" with scenarios {
  with_drafts(four_chapters, three_chapters, () => {
    expect run_command("changes old new") == printed("""
      {changes_table}

      Moved 1-2 (Chapter 1) from old 12-13 (Chapter 4): "Yes."
      New 3 (Chapter 1): The roof dripped.
      Moved 4 (Chapter 1) from old 15 (Chapter 4): She fetched a pail.
      Cut old 5-7 (Chapter 2): The dream began.
      Cut old 9 (Chapter 3): Mr. Orr had left.
      New 10-11 (Chapter 3): The door stood open.
      Cut old 14 (Chapter 4): The roof leaked.
      """)
  })
}

test "a repeated sentence doesn't move alone, and no chapters means no table" with scenarios {
  before = "Yes. Ann ran. Bob sat. Yes. No. Cy hid. No.\n"
  with_drafts(before, "Bob sat. Ann ran. Cy hid. Cy hid. Yes.\n", () => {
    expect run_command("changes old new") == printed("""
      The old draft has 7 sentences, and the new one has 5.
      2 stayed, 1 moved, 4 cut, 2 new.

      Cut old 1: Yes.
      Cut old 4-5: Yes.
      Moved 2 from old 2: Ann ran.
      Cut old 7: No.
      New 4-5: Cy hid.
      """)
  })
}

test "a passage ends with a chapter of either draft, and is shown as it's now typed"
    with scenarios {
  before = """
    For Ann.

    Chapter 1

    One fell. Two fell. Three fell. Four fell. Gone first.

    Chapter 2

    Gone second. “Wait—it’s the café by the harbor wall, where we met in the first winter…” He nodded.

    Epilogue

    Snow came.
    """
  after = """
    Prologue

    "Wait--it's the café by the har-
    bor wall, where we met in the
    first winter..." He nodded. Snow came. Added first.

    Chapter 1

    Added second. One fell. Two fell.

    Chapter 2

    Three fell. Four fell.
    """
  with_drafts(before, after, () => {
    expect run_command("changes old new") == printed("""
      The old draft has 10 sentences, and the new one has 9.
      4 stayed, 3 moved, 3 cut, 2 new.

      Old chapter  Length  Stayed  Moved  Cut  Now in
      Opening           1       0      0    1  -
      Chapter 1         5       4      0    1  Chapter 1
      Chapter 2         3       0      2    1  Prologue
      Epilogue          1       0      1    0  Prologue

      Cut old 1 (Opening): For Ann.
      Moved 1-2 (Prologue) from old 8-9 (Chapter 2): "Wait--it's the café by the har- bor wall, where we met in …
      Moved 3 (Prologue) from old 10 (Epilogue): Snow came.
      New 4 (Prologue): Added first.
      New 5 (Chapter 1): Added second.
      Cut old 6 (Chapter 1): Gone first.
      Cut old 7 (Chapter 2): Gone second.
      """)
  })
}

test "chosen chapters list their passages once, with the cuts that are now in them" with scenarios {
  with_drafts(four_chapters, three_chapters, () => {
    expect run_command(`changes old new -c 1 --chapter 3 -c "chapter 3" --full`) == printed("""
      {changes_table}

      Moved 1-2 (Chapter 1) from old 12-13 (Chapter 4):
        "Yes."
        It rained.
      New 3 (Chapter 1):
        The roof dripped.
      Moved 4 (Chapter 1) from old 15 (Chapter 4):
        She fetched a pail.
      Cut old 9 (Chapter 3):
        Mr. Orr had left.
      New 10-11 (Chapter 3):
        The door stood open.
        A kettle was warm.
      Cut old 14 (Chapter 4):
        The roof leaked.
      """)
    expect run_command("changes old new -c 1 -c 4")
      == refused(1, `no chapter of the new draft has "4" in its heading`)
  })
}

test "a chosen chapter that was wholly rewritten lists no cuts" with scenarios {
  start = "Chapter 1|Ann woke.|Chapter 2"
  with_drafts(paragraphs("{start}|Bob ran."), paragraphs("{start}|Cal hid."), () => {
    expect run_command("changes old new -c 2") == printed("""
      The old draft has 2 sentences, and the new one has 2.
      1 stayed, 0 moved, 1 cut, 1 new.

      Old chapter  Length  Stayed  Moved  Cut  Now in
      Chapter 1         1       1      0    0  Chapter 1
      Chapter 2         1       0      0    1  -

      New 2 (Chapter 2): Cal hid.
      """)
  })
}

test "short passages can be left out" with scenarios {
  with_drafts(four_chapters, three_chapters, () => {
    expect run_command("changes old new -l 2") == printed("""
      {changes_table}

      Moved 1-2 (Chapter 1) from old 12-13 (Chapter 4): "Yes."
      Cut old 5-7 (Chapter 2): The dream began.
      New 10-11 (Chapter 3): The door stood open.
      """)
  })
}

test "the least length may exceed the draft's size, but can't be 0" with scenarios {
  after = paragraphs("Chapter 1|Ann ran. Bob sat.|Chapter 2|Di swam.")
  with_drafts("Ann ran. Bob sat. Cy hid.\n", after, () => {
    expect run_command("changes old new --least 9 -f") == printed("""
      The old draft has 3 sentences, and the new one has 3.
      2 stayed, 0 moved, 1 cut, 1 new.
      """)
    result = run_command("changes old new -l 0")
    expect result.exit_code == 2 and result.stdout == ""
    expect result.stderr.contains("must be at least 1")
  })
}

// Files and the terminal

test "a draft that can't be read is named" with scenarios {
  with_drafts(old_text, new_text, () => {
    expect run_command("compare old lost") == refused(2, `"lost": no such file or folder`)
    write_file("binary", [u8(0xff), 0xfe])
    expect run_command("compare binary new") == refused(2, `"binary": it isn't UTF-8 text`)
  })
}

// It's long enough to be read in place, and so is any text that has it.
fn long_chapter(name: Str) -> Text {
  filler = "and on ".repeat(40)
  "Chapter {name}\n\n{List.filled_by(500, at => "Line {at} of {name} goes on {filler}!").join("\n\n")}"
}

test "long drafts are compared where they are" with scenarios {
  set_time_limit(120s)
  (one, two) = (long_chapter("One"), long_chapter("Two"))
  revised = one.replace("Line 300 ", "Page 300 ").replace(" and", "\nand")
  with_drafts("{one}\n\n{two}", "{two}\n\n{revised}", () => {
    expect run_command("compare old new -c chapter -r 1") == printed("""
      The old draft has 1000 sentences, and the new one has 1000.

      Stretch         Sentences  Length  Survived  Share
      Whole draft        1-1000    1000       500    50%
      Chapter Two         1-500     500       500   100%
      Chapter One      501-1000     500       499    99%
      Most rewritten    801-801       1         0     0%

      The most rewritten stretch of 1 sentence
        from 801 (Chapter One): Page 300 of One goes on and on and on and on and on and on …
        to 801 (Chapter One): Page 300 of One goes on and on and on and on and on and on …
      """)
  })
}

test "a long draft that isn't UTF-8 is named, before any question is refused" with scenarios {
  set_time_limit(120s)
  text = long_chapter("One")
  with_drafts(text, text, () => {
    write_file("binary", concat([text, [u8(0xff)]]))
    not_text = refused(2, `"binary": it isn't UTF-8 text`)
    expect run_command("compare binary new -p 9999") == not_text
    expect run_command("compare binary new") == not_text
    expect run_command("compare old binary") == not_text
    expect run_command("changes binary new -c 9999") == not_text
    expect run_command("changes old binary") == not_text
    expect run_command("compare old new -p 9999")
      == refused(1, "there's no passage 9999-9999: the new draft has 500 sentences")
  })
}

test "a draft can't send escape codes to the terminal" with scenarios {
  with_drafts("", "# Red\u{1b}[31m\n\nBell\u{7}.", () => {
    output = run_command("compare old new -c red -r 2").stdout + run_command("sentences new").stdout
    expect output.contains("Bell")
      and not output.contains("\u{1b}")
      and not output.contains("\u{7}")
  })
}

test "a reader that goes away ends the tool with 141" with scenarios {
  with_drafts(old_text, new_text, () => {
    process = start_command("compare old new")
    process.close_output()
    expect process.wait_for_exit(1m) == 141
  })
}
