fn partitioned(paths: [Text]) -> List<Stream> { assign(paths, forms.parse(`part-{name}-`)) }

test "without a form, the folder is one stream" {
  expect assign(["part-1-0", "part-2-0"], none) == [:whole_folder, :whole_folder]
}

test "a partition's name is kept exactly, and a file that doesn't match is alone" {
  expect partitioned(["_SUCCESS", "hour=2/part-3-17", "part-03-0", "part-a b-0"])
    == [:lone_file(0), :partition("3"), :partition("03"), :lone_file(3)]
}

test "names that differ only in bytes that aren't UTF-8 are different partitions" {
  names = [u8(0xfe), 0xff].map(byte => system.decode_file_name([byte]))
  expect partitioned(names.map(name => "part-{name}-0"))
    == [:partition(names[0]), :partition(names[1])]
}
