import system { FakeDisk }
import ./helpers { cart }

with Fs, Disk, FileInfo, FileControl = FakeDisk.new()

fn saved_tags() -> List<Text> { open("cart.json").1.machines.keys() }

test "a missing file is an empty cart, until it's saved" {
  var (file, shop) = open("cart.json")
  expect shop.machines.is_empty()
  expect file.save(cart(["a1"])) is :saved and file.save(cart(["a2"])) is :saved
  expect saved_tags() == ["a2"]
}

test "the second of two writers gets the first one's cart, and can then replace it" {
  var first = open("cart.json").0, second = open("cart.json").0
  expect first.save(cart(["a1"])) is :saved
  expect second.save(cart(["b1"])) is :changed_elsewhere(theirs) and theirs.machines.has("a1")
  expect saved_tags() == ["a1"]
  expect second.save(cart(["b1"])) is :saved and saved_tags() == ["b1"]
}

test "a file that has become unreadable is never overwritten" {
  var file = open("cart.json").0
  Fs.files["cart.json"] = copy "half an edit".bytes
  for _ in 0..2 { expect file.save(cart(["a1"])) fails Failure { .. } }
  expect Fs.files["cart.json"] == "half an edit"
}
