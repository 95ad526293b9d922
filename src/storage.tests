import sim
import system { FakeDisk }
import ./helpers { cart }

with Fs, Disk, FileInfo, FileControl = FakeDisk.new()

fn saved_tags() -> List<Text> { open("cart.json").1.machines.keys() }

test "a missing file is an empty cart, until it's saved" {
  var (file, shop) = open("cart.json")
  expect shop.machines.is_empty()
  expect file.save(cart(["a1"])) is :saved and file.save(cart(["a2"])) is :saved
  expect saved_tags() == ["a2"]
}

test "the second of two writers gets the first one's cart, and can then replace it" {
  var first = open("cart.json").0, second = open("cart.json").0
  expect first.save(cart(["a1"])) is :saved
  expect second.save(cart(["b1"])) is :changed_elsewhere(theirs) and theirs.machines.has("a1")
  expect saved_tags() == ["a1"]
  expect second.save(cart(["b1"])) is :saved and saved_tags() == ["b1"]
}

test "a file that has become unreadable is never overwritten" {
  var file = open("cart.json").0
  Fs.files["cart.json"] = copy "half an edit".bytes
  for _ in 0..2 { expect file.save(cart(["a1"])) fails Failure { .. } }
  expect Fs.files["cart.json"] == "half an edit"
}

test "whatever fails during a save, the file is whole, and is the new one if the save said so" {
  var file = open("cart.json").0
  expect file.save(cart(["a1"])) is :saved
  is_saved = simulate(() => (file.save(cart(["a2"])) is :saved) catch _ { false })
  Disk.restart(Sim.below(9))
  expect saved_tags() == ["a2"] or (not is_saved and saved_tags() == ["a1"])
}

type Person = first | second
type Version = Int where 0 <= it <= 2
type Event = save(Person, Version) | reopen(Person) | edit_by_hand(Version) | damage | delete
type Contents = absent | damaged | version(Version)

fn bytes_of(contents: Contents) -> List<u8>? {
  match contents {
    :absent => none
    :damaged => copy "half an edit".bytes
    :version(number) => record.encode(cart(["a{number}"])).into_bytes()
  }
}

test "a save only replaces what that person has seen, whoever else has been at the file" (
  events: List<Event>,
) {
  var files = [open("cart.json").0, open("cart.json").0]
  var on_disk = Contents.absent, seen = [Contents.absent, :absent]
  for event in events {
    match event {
      :save(person, number) => {
        (who, shop) = (Int(person), cart(["a{number}"]))
        match on_disk {
          :damaged => expect files[who].save(shop) fails Failure { .. }
          :version(theirs) if theirs != number and on_disk != seen[who] => {
            expect files[who].save(shop) is :changed_elsewhere(shown)
              and shown.machines.keys() == ["a{theirs}"]
            seen[who] = on_disk
          }
          else => {
            expect files[who].save(shop) is :saved
            on_disk = :version(number)
            seen[who] = on_disk
          }
        }
      }
      :reopen(person) => if on_disk is :damaged {
        expect open("cart.json") fails Failure { .. }
      } else {
        files[Int(person)] = open("cart.json").0
        seen[Int(person)] = on_disk
      }
      :edit_by_hand(number) => on_disk = put_on_disk(:version(number))
      :damage => on_disk = put_on_disk(:damaged)
      :delete => on_disk = put_on_disk(:absent)
    }

    expect Fs.files.get("cart.json") == bytes_of(on_disk)
  }
}

fn put_on_disk(contents: Contents) -> Contents {
  if bytes_of(contents) is some(bytes) {
    io.save("cart.json", bytes)
  } else {
    io.remove("cart.json")
  }

  contents
}
