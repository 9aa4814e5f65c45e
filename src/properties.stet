// The county's register of addresses. Claims name a property from it, so that two claims for one
// mailbox are known to be that, however the address would have been spelled.
import json { Json }
import unicode
import ./text { Name }
import ./tracking/roads { Site }

// `site` is where the property meets its road, which is usually where its mailbox stands.
pub data Property is Json { address: Name, site: Site }

// Addresses that differ only in case, spacing, commas or periods have the same key.
pub fn address_key(address: Str) -> Text {
  unicode.lower(address).replace(",", " ").replace(".", " ").words().list().join(" ")
}

expect address_key(" 12  OAK Rd., Elmo") == "12 oak rd elmo"
