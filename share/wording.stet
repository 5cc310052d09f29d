// The words of a request. A form shows the message that follows each `where`.

pub type Name = Text
  where not it.is_blank() and it.char_count() <= 100, "Enter a name of up to 100 characters."

pub type Pronunciation = Text where it.char_count() <= 100, "Keep this to 100 characters."
pub type Note = Text where it.char_count() <= 1_000, "Keep this to 1,000 characters."

pub table Intention | heading: Str {
  departed          | "For the departed"
  living            | "For the living"
  sick              | "For the sick"
  thanksgiving      | "In thanksgiving"
}

// The note is for the guest master, and the monks see the rest.
pub data Wording { name: Name, said_as: Pronunciation = "", intention: Intention, note: Note = "" }
