// People, dives and equipment all go by names, which are also their keys in paths and tables.
import error

const name_bytes = ascii_set("abcdefghijklmnopqrstuvwxyz0123456789-_")

// One spelling for each name, so that "Basket" and "basket " can't be taken for two things.
pub type Name = Text where is_name(it), "must be 1 to 64 of a-z, 0-9, - and _"

// Every dive has an item of this name.
pub const hull: Str = "hull"

fn is_name(text: Str) -> Bool {
  1 <= text.size <= 64 and text.bytes.all(byte => name_bytes.has(byte))
}

pub fn are_distinct(names: [Name]) -> Bool { Set.of(names).size == names.size }

pub fn taken() -> error.Error { error.conflict("That name is taken.", code: "name_taken") }

expect is_name("port-ballast_2") and is_name("a".repeat(64))
expect not is_name(each("", "Basket", "basket ", "a/b", "é", "a".repeat(65)))
