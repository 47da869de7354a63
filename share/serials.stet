// A blade's serial number. Plain characters keep two serials from merely looking alike.
pub type Serial = Text
  where is_serial(it), "Enter a serial number of up to 30 letters, digits and dashes."

const serial_characters =
  ascii_set_where(c => c is 'a'..='z' | 'A'..='Z' | '0'..='9' | '-' | '/' | '.')

// Spaces around it are allowed, since a scanner or a paste often adds them.
pub fn is_serial(text: Str) -> Bool {
  serial = text.trim()
  1 <= serial.size <= 30 and serial.bytes.all(byte => serial_characters.has(byte))
}

// The one spelling under which a serial is saved, so that no blade can be entered twice.
pub fn canonical(serial: Str) -> Text { serial.trim().upper_ascii() }

expect is_serial(" t58-001/a ") and canonical(" t58-001/a ") == "T58-001/A"
expect not is_serial(each("", " ", "T 58", "Т58"))
