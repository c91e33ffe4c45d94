import system { FakeDisk }

with Fs, Disk, FileInfo, FileControl = FakeDisk.new()

test "a file is saved just if its chunks add up to the photo" {
  photo = Photo { wedding: "lee", name: "1", size: 4, digest: sha256.sha256("abcd") }
  for wrong in ["", "abc", "abcD", "abcde"] {
    expect save("out", photo, add => add(wrong)) fails WrongBytes {}
    expect Fs.files.is_empty()
  }

  save("out", photo, add => for chunk in ["a", "", "bcd"] { add(chunk) })
  expect Fs.files["out"] == "abcd".bytes and is_at("out", photo)
  Fs.files["out"].push('e')
  expect not is_at("out", photo)
}

test "a file that turns up during a save isn't replaced" {
  photo = Photo { wedding: "lee", name: "1", size: 4, digest: sha256.sha256("abcd") }
  expect save("out", photo, add => {
    io.create_new("out", replacing: none).add("another photo")
    add("abcd")
  }) fails io.Error { reason: :exists, .. }

  expect Fs.files.keys() == ["out"] and Fs.files["out"] == "another photo".bytes
}
