// The file that a workshop is kept in. It's only ever replaced whole, and only if it still holds
// what this program last read or wrote, so two people can't overwrite each other unawares.
import io
import ./record
import ./workshop { Workshop }

pub data Failure { reason: Text }

pub type Storage { pub readonly path: Path, last_seen: Frozen<List<u8>>? }

pub type Outcome = saved | changed_elsewhere(Workshop)

data Conflict { contents: List<u8> }

// How long to wait for another copy of this program to finish its own save.
const max_wait = 2s

// A file that isn't there yet stands for an empty workshop.
pub fn open(path: Path) -> (Storage, Workshop) {
  contents = io.read(path) catch e {
    if e.reason is :missing { return (Storage { path, last_seen: none }, Workshop.new()) }
    fail Failure { reason: "{e}" }
  }

  shop = record.decode(contents) catch e { fail Failure { reason: "{e}" } }
  (Storage { path, last_seen: Frozen.of(contents) }, shop)
}

pub fn Storage.is_new(self) -> Bool { @last_seen is none }

// If someone else has changed the file, this leaves it alone and returns their workshop. A later
// save may then replace that.
pub fn Storage.save(edit self, shop: Workshop) -> Outcome {
  contents = record.encode(shop).into_bytes()
  io.update(@path, wait: max_wait, f: found => {
    if found is some(theirs) and theirs != contents and not @has_seen(theirs) {
      fail Conflict { contents: theirs }
    }

    contents
  }) catch e {
    match e {
      Conflict(conflict) => return :changed_elsewhere(@accept(conflict.contents))
      io.Error(problem) => fail Failure { reason: "{problem}" }
    }
  }

  @last_seen = Frozen.of(contents)
  :saved
}

fn Storage.has_seen(self, contents: [u8]) -> Bool {
  @last_seen is some(seen) and seen[..] == contents
}

fn Storage.accept(edit self, take contents: List<u8>) -> Workshop {
  theirs = record.decode(contents) catch e {
    fail Failure { reason: "something else has changed the file, and it can't be read: {e}" }
  }

  @last_seen = Frozen.of(contents)
  theirs
}
