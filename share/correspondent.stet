// Someone who asks by letter or at the door, and has no account.
import ./wording { Name }

pub type Address = Text where it.char_count() <= 300, "Keep the address to 300 characters."

pub data Correspondent { name: Name, address: Address = "" }
