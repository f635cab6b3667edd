import system { FakeDisk }
import ./pattern { Value }
import ./samples { case_of }

with Fs, Disk, FileInfo, FileControl = FakeDisk.new()

fn key_for(row: Str, description: Str = "\{}", command: List<Text> = ["calc", "a"]) -> Key {
  key_of(case_of(row), setup_of(description, command))
}

test "a key changes with anything that could change the results" {
  key = key_for("A,1,2,,,3,")
  expect key == key_for("A, 1,2,,,3,")
  expect key != key_for(each("a,1,2,,,3,", "A,1,2,,,4,", "A,,,1,2,3,", "A,1,2,,,3,0"))
  expect key != key_for("A,1,2,,,3,", description: "[]")
  expect key != key_for("A,1,2,,,3,", command: ["calc a"])
}

test "any case name makes a harmless file name" {
  expect Text(key_for("../Å 50%,,,,,3,")).starts_with("______50_-")
  expect Text(key_for("{"x".repeat(300)},,,,,3,")).size == 57
}

test "an outcome is kept, with its transcript, until it's forgotten" {
  outcome = each<Outcome>(:finished([Value { name: "gm", text: "1.50" }]), :set_aside("hung"))
  archive = Archive.open("out")
  key = key_for("A,,,,,3,")
  expect archive.load(key) is none

  archive.save(key, case_of("A,,,,,3,"), outcome, "> 4<enter>\n")
  expect archive.load(key) == outcome
  expect Fs.files["out/{transcript_name(key)}"] == "> 4<enter>\n"

  archive.forget(key)
  expect archive.load(key) is none
}

test "a damaged record isn't taken for a missing one" {
  archive = Archive.open("out")
  key = key_for("A,,,,,3,")
  Fs.files["out/records/{Text(key)}.json"] = copy "\{".bytes
  expect archive.load(key) fails DamagedRecord { .. }
}

test "two runs can't share a folder" {
  _first = Archive.open("out")
  expect Archive.open("out") fails io.Error { reason: :busy, .. }
}
