// The built-in words, which are in capitals and have three to five letters.

const word_file: Str = embed "words.txt"

pub const listed: List<Text> = word_file.words().list().map(word => Text(word))

// The listed words of one length that can be put together from some of these letters.
pub fn made_from(letters: [u8], length: Int) -> List<Text> {
  claim every word in listed {
    result.has(word) == (word.size == length and can_make(word, letters))
  }

  claim every word in result { listed.has(word) }

  listed.filter(word => word.size == length and can_make(word, letters))
}

pub fn can_make(word: [u8], letters: [u8]) -> Bool {
  claim result == every letter in word { word.count_of(letter) <= letters.count_of(letter) }

  word.all(letter => word.count(it => it == letter) <= letters.count(it => it == letter))
}
