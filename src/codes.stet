// Writes texts as bytes that can be laid end to end, and still sort as the texts do.

// A column has no tab, so the bytes below the tab can move up by one. That frees 0 to end a text.
fn lifted(byte: u8) -> u8 {
  if byte < '\t' { byte + 1 } else { byte }
}

fn directed(byte: u8, is_descending: Bool) -> u8 {
  if is_descending { 255 - byte } else { byte }
}

// Adds the code of `text`, which has no tab. Its end is marked, so that a prefix comes before the
// longer text whatever is added next, or after it if the order is descending.
pub fn add(edit code: List<u8>, text: [u8], is_descending: Bool) {
  for byte in text { code.push(directed(lifted(byte), is_descending)) }
  code.push(directed(0, is_descending))
}
