// The bytes that a session would write for this word, or none if it refuses the line.
fn text_given_by(word: [u8]) -> List<u8>? {
  line = parse(concat(["write vase 0 --text ", word])) catch _ { return none }
  :perform(:write(_, _, source)) = line else panic("the line is a write")
  system.raw_name_bytes(source.text[0].text())
}

fn hex_escapes(bytes: [u8]) -> Text { bytes.map(byte => "\\x{Int(byte).hex(2)}").join("") }

test "a character gives its own bytes however it's quoted, unless its escape is refused" {
  // Each plane of Unicode ends with the same numbers, and arguments borrow some from the last.
  plane = each(0..=16)
  for number in (plane << 16) + 0xfe00..(plane + 1) << 16 {
    char = Char.of(u32(number)) else panic("these are all characters")
    text = "{char}"
    for word in [text, "'{text}'", "\"{text}\"", "\\{text}", "$'{text}'"] {
      expect text_given_by(word) == text.bytes
    }

    for word in ["$'\\U{number.hex(8)}'", "$'{hex_escapes(text)}'"] {
      given = text_given_by(word)
      expect given == text.bytes or (given is none and 0x10fe80 <= number <= 0x10feff)
    }
  }
}

test "any bytes between single quotes are given as they are" (bytes: List<u8>) {
  kept = bytes.filter(byte => byte != '\'' and byte != '\n')
  expect text_given_by(concat(["'", kept, "'"])) == kept
}
