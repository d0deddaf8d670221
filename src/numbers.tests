test "a number is a sign, digits, and a point with more digits" {
  for text in ["0", "7", "+7", "-7", "007", "7.0", "-0.50", "9".repeat(500)] {
    expect parse(text) is not none
  }

  for text in ["", "+", "-", ".", ".5", "5.", "-.5", "1.2.3", "--1", "+-1", "1-", "1.-2"] {
    expect parse(text) is none
  }

  for text in ["1e3", "1,000", " ", " 1", "1 ", "1\r", "0x1", "1_0", "٣", "−1", "1:", "1/"] {
    expect parse(text) is none
  }
}
