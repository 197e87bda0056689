part of digest

proof fn letters_are_symbols(symbol: Symbol) {
  spec letter = alphabet[Int(symbol)]
  claim letter < 128 and letter != ':' and letter != ' '
  claim symbols_by_byte[Int(letter)] == symbol
}

spec fn fields_of(digest: Digest) -> [[u8]] {
  [
    signed_decimal(digest.size),
    signed_decimal(1 << digest.level),
    letters(digest.signatures[0]),
    letters(digest.signatures[1]),
    letters(digest.signatures[2]),
    letters(digest.signatures[3]),
  ]
}

proof fn has_no_separator(signature: [Symbol]) {
  claim not letters(signature).has(':') and not letters(signature).has(' ')

  prove every symbol in signature {
    alphabet[Int(symbol)] != ':' and alphabet[Int(symbol)] != ' '
  } by {
    letters_are_symbols(symbol)
  }
}

proof fn has_six_fields(digest: Digest) {
  claim written(digest).parts(':') == fields_of(digest)

  parts_join(signed_decimal(digest.size), ':', signed_decimal(1 << digest.level))
  prove every step in 0..4 {
    written_up_to(digest, step + 1).parts(':')
      == written_up_to(digest, step).parts(':') + [letters(digest.signatures[step])]
  } by {
    has_no_separator(digest.signatures[step])
    parts_join(written_up_to(digest, step), ':', letters(digest.signatures[step]))
  }

  prove written_up_to(digest, 1).parts(':') == fields_of(digest)[..3]
  prove written_up_to(digest, 2).parts(':') == fields_of(digest)[..4]
  prove written_up_to(digest, 3).parts(':') == fields_of(digest)[..5]
}

pub proof fn has_no_space(digest: Digest) {
  claim not written(digest).has(' ')

  prove every step in 0..4 { not letters(digest.signatures[step]).has(' ') } by {
    has_no_separator(digest.signatures[step])
  }

  prove every count in 0..=4 { not written_up_to(digest, count).has(' ') }
}
