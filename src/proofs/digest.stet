part of digest

spec fn fields_of(digest: Digest) -> [[u8]] {
  [
    signed_decimal(digest.size),
    signed_decimal(1 << digest.level),
    letters(digest.signatures[0]),
    letters(digest.signatures[1]),
    letters(digest.signatures[2]),
    letters(digest.signatures[3]),
  ]
}

proof fn has_no_separator(signature: [Symbol]) {
  claim not letters(signature).has(':') and not letters(signature).has(' ')
}

proof fn has_six_fields(digest: Digest) {
  claim written(digest).parts(':') == fields_of(digest)

  parts_join(signed_decimal(digest.size), ':', signed_decimal(1 << digest.level))
  prove every step in 0..4 {
    written_up_to(digest, step + 1).parts(':')
      == written_up_to(digest, step).parts(':') + [letters(digest.signatures[step])]
  } by {
    has_no_separator(digest.signatures[step])
  }
}

pub proof fn has_no_space(digest: Digest) { claim not written(digest).has(' ') }
