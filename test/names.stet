// The longest name there can be.
pub fn long_name(number: Int) -> Text { "😀".repeat(57) + number.zero_pad(3) }
