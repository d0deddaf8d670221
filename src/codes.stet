// Writes texts as bytes that can be laid end to end, and still sort as the texts do.

// A column has no tab, so the bytes below the tab can move up by one. That frees 0 to end a text.
fn lifted(byte: u8) -> u8 {
  if byte < '\t' { byte + 1 } else { byte }
}

fn directed(byte: u8, is_descending: Bool) -> u8 {
  if is_descending { 255 - byte } else { byte }
}

// Adds the code of `text`, which has no tab. Its end is marked, so that a prefix comes before the
// longer text whatever is added next, or after it if the order is descending.
pub fn add(edit code: List<u8>, text: [u8], is_descending: Bool) {
  claim code == old code + code_of(text, is_descending)

  for byte in text { code.push(directed(lifted(byte), is_descending)) }
  code.push(directed(0, is_descending))
}

pub spec fn code_of(text: [u8], is_descending: Bool) -> [u8] {
  text.map(byte => directed(lifted(byte), is_descending)) + [directed(0, is_descending)]
}

// What follows a code only matters if the texts are the same.
pub proof fn text_decides(a: [u8], b: [u8], is_descending: Bool, after_a: [u8], after_b: [u8]) {
  spec ours = code_of(a, is_descending) + after_a
  spec theirs = code_of(b, is_descending) + after_b

  require not a.has('\t'), not b.has('\t')

  claim ours.less(theirs)
    == if a == b { after_a.less(after_b) } else if is_descending { b.less(a) } else { a.less(b) }

  if a.size > 0 and b.size > 0 and a[0] == b[0] {
    prove ours[1..] == code_of(a[1..], is_descending) + after_a
    prove theirs[1..] == code_of(b[1..], is_descending) + after_b
    text_decides(a[1..], b[1..], is_descending, after_a, after_b)
  }
}
