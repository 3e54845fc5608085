part of report

// What a text has, it still has with more on either side.
proof fn stays_in_longer(before: [u8], text: [u8], after: [u8], piece: [u8]) {
  claim if has_piece(text, piece) { has_piece(before + text + after, piece) }

  prove every at in 0..text.size + 1 {
    if appears_at(text, piece, at) { appears_at(before + text + after, piece, before.size + at) }
  }
}

proof fn is_in_middle(before: [u8], piece: [u8], after: [u8]) {
  claim has_piece(before + piece + after, piece)

  prove appears_at(before + piece + after, piece, before.size)
}
