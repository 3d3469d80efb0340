// What a manager may call a pond or a feeding table. A name has one spelling, and is safe in a
// path.
import error

pub fn check(name: Str) {
  is_plain = name.bytes.all(c => c is 'a'..='z' | '0'..='9' | '-')
  error.check(
    1 <= name.size <= 40 and is_plain,
    "a name must be 1 to 40 lower-case letters, digits or hyphens",
    code: "bad_name",
  )
}
