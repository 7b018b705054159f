// The names and quantities that requests and tables are made of.

const max_code_size = 40
const max_cartons = 1_000_000
const max_sample = 10_000

// The name of a lot, a supplier or an item, or a notice's number. It has one spelling, so that
// retyping it in another case can't draw a second sample, or enter a notice twice.
pub type Code = Text where is_code(it), "must be 1 to 40 of A-Z, 0-9, '-', '_', '.' and '/'"

// A number of cartons. The limit bounds the work that one datagram can ask for.
pub type Cartons = Int where 1 <= it <= max_cartons

// A lot's picks are saved and read together, and this limit keeps that cheap.
pub type SampleSize = Cartons where it <= max_sample

// A carton can hold many defects, so a count of them may exceed the sample size.
pub type Defects = Int where it >= 0

fn is_code(text: Str) -> Bool {
  1 <= text.size <= max_code_size
    and text.bytes.all(byte => byte is 'A'..='Z' | '0'..='9' | '-' | '_' | '.' | '/')
}
