// These try the edges of each rule in full, which drawn folders seldom reach.
import system { FakeDisk }
import ./model

with Fs, Disk, FileInfo, FileControl = FakeDisk.new()

fn expect_as_model(name: Str, contents: [u8]) {
  Fs.files["sample"] = copy contents
  if model.is_packed(name, contents) {
    expect check_searchable(io.open("sample"), name) fails Unsearchable { .. }
  } else {
    expect check_searchable(io.open("sample"), name) succeeds
  }
}

test "any byte at any place in a file's start is judged as the model does" {
  letters = each("PAR1", "Obj", "ORC")
  for at in 0..12 {
    for byte in 0..=255 {
      var contents = copy letters.pad_end(12, '-').bytes
      contents[at] = u8(byte)
      expect_as_model("part", contents)
      expect_as_model("part", contents[..at + 1])
    }
  }
}

test "framed Snappy is known by all ten of its bytes" {
  signature = concat([[u8(0xff), 6, 0, 0], "sNaPpY"])
  for size in 0..=signature.size { expect_as_model("part", signature[..size]) }
  for at in 0..signature.size {
    var contents = copy signature
    contents[at] ^= 0x20
    expect_as_model("part", contents)
  }
}

test "a name is judged by its own ending, in any case, whatever the file holds" {
  contents = each("", "WATERMARK w1\n")
  for extension in ["snappy", "deflate", "br", "lzo", "txt"] {
    mixed = "{extension[..1].upper_ascii()}{extension[1..]}"
    for spelling in [Text(extension), extension.upper_ascii(), mixed] {
      for before in ["", "part", ".", "part.", "day=2/é.txt."] {
        for after in ["", "x", ".crc", "/part"] {
          expect_as_model("{before}{spelling}{after}", contents)
        }
      }
    }
  }
}
