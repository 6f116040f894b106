import ./samples { hidden_ranges }

test "of all characters, just the invisible ones and the unusual spaces are hidden" {
  for code in u32(0)..=0x10ffff {
    char = Char.of(code) else continue
    expect hides_character("a{char}b")
      == hidden_ranges.any(((first, last)) => first <= code <= last)
  }
}
