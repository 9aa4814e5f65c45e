const addresses: List<Text> = ["12 NW Oak Rd", "7b McKinley Ave Apt 3", "140 Cañon St", "9 US 10"]

// The last two are a no-break space and a zero-width one.
const separators: List<Text> = ["", " ", "  ", "\t", ".", ",", ". ", "\u{a0}", "\u{200b}"]

type Separator = Int where 0 <= it <= 8

// How one character is typed, and what comes after it.
data Keystroke { is_upper: Bool, is_decomposed: Bool, separator: Separator }

fn retyped(address: Str, keystrokes: [Keystroke; 24]) -> Text {
  var typed = ""
  characters = address.replace(" ", "").char_list()
  for i, character in characters {
    stroke = keystrokes[i]
    cased = if stroke.is_upper { unicode.upper("{character}") } else { "{character}" }
    typed.add(if stroke.is_decomposed { unicode.nfd(cased) } else { cased })
    is_inside_number = character.is_digit() and characters.get(i + 1) is some('0'..='9')
    if not is_inside_number { typed.add(separators[stroke.separator]) }
  }

  typed
}

test "an address is the same one however it's cased, spaced and punctuated" (
  keystrokes: [Keystroke; 24],
) {
  for address in addresses {
    expect address_key(retyped(address, keystrokes)) == address_key(address)
  }
}

test "a search finds an address by any start of it" (keystrokes: [Keystroke; 24]) {
  for address in addresses {
    typed = retyped(address, keystrokes)
    for size in 0..=typed.size {
      expect address_key(address).starts_with(address_key(typed.first_bytes(size)))
    }
  }
}

test "addresses with different numbers or letters stay apart" {
  different = [
    "1 23rd St",
    "12 3rd St",
    "123 Rd St",
    "12 3rd St N",
    "12A 3rd St",
    "8 12.5 Mile Rd",
    "8 125 Mile Rd",
    "140 Canon St",
    "140 Cañon St",
  ]

  expect Set.of(different.map(address => address_key(address))).size == different.size
}
