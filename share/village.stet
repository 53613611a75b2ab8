// A place where the boat calls.

// A form shows the message that follows each `where`.
pub type VillageName = Text
  where not it.is_blank() and it.char_count() <= 60, "Enter a name of up to 60 characters."

pub type Quay = Text where it.char_count() <= 100, "Describe the quay in up to 100 characters."

pub data Village { name: VillageName, quay: Quay = "" }

pub data ListedVillage { key id: Text, village: Village }

pub fn name_in(villages: [ListedVillage], id: Str) -> Text {
  villages.first_where(listed => listed.id == id)?.village.name else "a removed village"
}
