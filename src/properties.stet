// The county's register of addresses. Claims name a property from it, so that two claims for one
// mailbox are known to be that, however the address would have been spelled.
import json { Json }
import unicode
import ./text { Name }
import ./tracking/roads { Site }

// `site` is where the property meets its road, which is usually where its mailbox stands.
pub data Property is Json { address: Name, site: Site }

// Addresses that differ only in case, spacing, commas or periods have the same key. Those still end
// a number, so that 1 23rd Street isn't 12 3rd Street.
pub fn address_key(address: Str) -> Text {
  var key = "", is_in_number = false
  for character in unicode.nfd(unicode.name_key(address)).chars {
    if is_in_number and not character.is_digit() { key.push(' ') }
    is_in_number = character.is_digit()
    if not is_separator(character) { key.push_char(character) }
  }

  key.trim_end()
}

fn is_separator(character: Char) -> Bool {
  character is ',' | '.' or character.is_space() or unicode.is_default_ignorable(character)
}

expect address_key(" 12  OAK Rd., Elmo") == "12 oakrdelmo"
