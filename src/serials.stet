// Serial numbers, as callers send them.

pub type Serial = Text
  where is_serial(it), "must be 1 to 100 ASCII characters, with no spaces and a letter or a digit"

fn is_serial(text: Str) -> Bool {
  text.size <= 100
    and text.bytes.all(byte => byte is '!'..='~')
    and text.bytes.any(byte => byte.is_letter() or byte.is_digit())
}

// Scanners differ in the case that they send, so serial numbers are stored in capitals.
pub fn as_stored(serial: Str) -> Text { serial.upper_ascii() }

// A disk that's scanned twice is still one disk.
pub fn distinct(serials: [Serial]) -> List<Text> {
  Set.of(serials.map(serial => as_stored(serial))).keys()
}

expect distinct(["wd-1", "WD-2", "WD-1"]) == ["WD-1", "WD-2"]
expect is_serial("S3Z/9#a") and not is_serial(each("", "..", "WD 1", "WD-1\n", "é1"))
