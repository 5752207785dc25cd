// The names that the officer gives to rooms, benches, lasers, goggles, people and courses.

// A name has only one spelling, so that "G1" and "g1" can't be two records of the same pair.
pub type Name = Text
  where is_name(it), "must be 1 to 64 lower-case letters, digits, hyphens or underscores"

fn is_name(text: Str) -> Bool {
  1 <= text.size <= 64 and text.bytes.all(byte => byte is 'a'..='z' | '0'..='9' | '-' | '_')
}

pub fn all_differ(names: [Name]) -> Bool {
  every i in 0..names.size {
    every j in 0..i { names[i] != names[j] }
  }
}

expect is_name("nd-yag_2")
expect not is_name(each("", "G1", "g 1", "g1\n", "é", "a".repeat(65)))
