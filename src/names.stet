// The words that name things in the protocol and on disk.

const max_name_size = 32

// The name of a zone, an escort or a kiosk. It has only one spelling, so "Labs" can't become a
// second zone beside "labs".
pub type Name = Text where is_name(it)

fn is_name(text: Str) -> Bool {
  1 <= text.size <= max_name_size
    and text[0] != '-'
    and text.bytes.all(byte => byte is 'a'..='z' | '0'..='9' | '-' | '_')
}

expect Name.of(each("a", "floor-3", "3rd_floor", "x".repeat(32))) is not none
expect Name.of(each("", "-", "Labs", "a,b", "a b", "é", "x".repeat(33))) is none
