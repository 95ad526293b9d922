// The file that a workshop is kept in.
import io
import ./record
import ./workshop { Workshop }

pub data Unreadable { reason: Text }

// A file that isn't there yet stands for an empty workshop.
pub fn load(path: Path) -> Workshop {
  contents = io.read(path) catch e {
    if e.reason is :missing { return Workshop.new() }
    fail Unreadable { reason: "{e}" }
  }

  record.decode(contents) catch e { fail Unreadable { reason: "{e}" } }
}
