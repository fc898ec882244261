// Phone numbers, which are kept as they were typed.
import json { Json }

pub type Phone = Text where is_phone(it), "Enter a phone number, such as +64 21 555 0134."

// `other` is a second number to try, such as a landline or a partner's.
pub data Phones { main: Phone, other: Phone? = none }

// Whoever may see one of a person's numbers may see both.
pub Phones is Json

// No country's numbers have more than 15 digits.
pub fn is_phone(typed: Str) -> Bool {
  // Unicode has three no-break spaces.
  text = typed.replace("\u{a0}", " ").replace("\u{2007}", " ").replace("\u{202f}", " ")
  number = text.trim().strip_prefix("+") else text.trim()
  text.size <= 30
    and 5 <= number.bytes.count(c => c.is_digit()) <= 15
    and number.bytes.all(c => c is '0'..='9' | ' ' | '-' | '.' | '(' | ')')
}

pub fn digits(number: Str) -> Text { number.bytes.filter(c => c.is_digit()).utf8_lossy() }

expect is_phone(each("+64 21 555 0134", "(04) 555-0134", " 555.0134 "))
expect not is_phone(each("", "111", "ask Bo", "555+0134", "555 0134 x12", "1234567890123456"))
