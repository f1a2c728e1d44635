// The words that name things in the protocol and on disk.

const max_name_size = 32
const max_visitor_name_size = 200

// The name of a zone, an escort or a kiosk. It has only one spelling, so "Labs" can't become a
// second zone beside "labs".
pub type Name = Text where is_name(it)

fn is_name(text: Str) -> Bool {
  1 <= text.size <= max_name_size
    and text[0] != '-'
    and text.bytes.all(byte => byte is 'a'..='z' | '0'..='9' | '-' | '_')
}

// A visitor's name is shown on handhelds and to security, so it can't hold a control character.
pub type VisitorName = Text where is_visitor_name(it)

fn is_visitor_name(text: Str) -> Bool {
  1 <= text.size <= max_visitor_name_size and not text.char_list().any(c => c.is_unsafe_to_print())
}

expect Name.of(each("a", "floor-3", "3rd_floor", "x".repeat(32))) is not none
expect Name.of(each("", "-", "Labs", "a,b", "a b", "é", "x".repeat(33))) is none
expect VisitorName.of(each("Zoë O'Neil", "李", "x".repeat(200))) is not none
expect VisitorName.of(each("", "a\rb", "a\u{1b}[2J", "a\u{2028}b", "x".repeat(201))) is none
