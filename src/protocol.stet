// The line that a caller begins with, and the lines that refuse it.

pub const max_line_size = 256

pub type Request = open

pub type Refusal = bad_request | expired | busy | shutting_down

pub fn parse_request(line: [u8]) -> Request {
  match line.utf8_lossy().lower_ascii().words().list() {
    ["open"] => :open
    else => fail Refusal.bad_request
  }
}

// The word after "error" is for programs, and the rest is for people.
pub fn Refusal.line(self) -> Text {
  reason: Text = match self {
    :bad_request => "bad-request say open"
    :expired => "expired nobody joined in time"
    :busy => "busy try again later"
    :shutting_down => "shutting-down try again later"
  }

  "error {reason}\n"
}
