import ./plain_text

test "each word is found, in any case and with any punctuation" {
  for kind in Kind.all {
    for word in words_of(kind).words() {
      expect kind_of(word) == kind and kind_of("({word.upper_ascii()}):") == kind
      expect not plain_text.is_name(word)
      expect kind is not :continued
        or may_end_continued(word.last_bytes(4).upper_ascii().bytes.load_le32(0))
    }
  }
}

// Changes one byte of each known word to every value, or adds one to its end.
fn each_near_word(visit: fn([u8])) {
  for word in known_words().join(" ").words() {
    for at in [0, word.size / 2, word.size - 1, word.size] {
      for byte in 33..256 {
        visit(concat([word[..at], [u8(byte)], word[min(at + 1, word.size)..]]))
      }
    }
  }
}

test "a word that's nearly known is what the plain version takes it for" {
  each_near_word(word => {
    bare = plain_text.bare_words(word.utf8_lossy())[0]
    expect (word, kind_of(word) is :name) == (word, plain_text.is_name(bare))
    expect words(concat([word, " x"])).map(each => each.kind()) == [kind_of(word), :name]
    if is_surely_name(concat([word, " total"]).load_le64_padded()) {
      expect plain_text.is_name(bare) and plain_text.has_other_words(bare)
    }
  })
}

test "most names are told at once" {
  expect is_surely_name(
    each("Oil", "Repair", "Overhaul", "Station", "x-ray").bytes.load_le64_padded()
  )
}

test "words are split at spaces" (bytes: List<u8>, gap: u8) {
  text = bytes.flat_map(byte => if byte % 4 == 0 { List.filled(gap % 20, u8(' ')) } else { [byte] })
  expect words(text).map(word => word.text) == text.split(' ').filter(word => not word.is_empty())
}
