import time

// Reads a time such as "2027-03-20 12:00".
pub fn utc(text: Str) -> Moment {
  time.parse("{text.replace(" ", "T")}:00Z") else panic("a test has a malformed time")
}
