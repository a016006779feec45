// The direct comparison that tests check counts against, written from the spec's words.

// With so few sentences to choose from, generated drafts share and repeat many of them.
pub type Sentence = a | b | c | d | e

pub fn texts(sentences: [Sentence]) -> List<Str> { sentences.map(sentence => sentence.name) }

// Returns the longest run of shared sentences in order, with gaps allowed.
pub fn compare_directly(before: [Str], stretch: [Str]) -> Int {
  var longest = List.filled(before.size + 1, List.filled(stretch.size + 1, 0))
  for i in reverse 0..before.size {
    for j in reverse 0..stretch.size {
      longest[i][j] = if before[i] == stretch[j] {
        1 + longest[i + 1][j + 1]
      } else {
        max(longest[i + 1][j], longest[i][j + 1])
      }
    }
  }

  longest[0][0]
}
