pub fn padded(name: [u8], filler: Str = " ") -> List<u8> {
  concat([name, filler.repeat(short_size)])
}

test "names are told apart by every byte, and not by what follows them" {
  key = HashKey.random()
  for size in 1..70 {
    name = "a".repeat(size)
    (bytes, again) = (padded(name, "a"), padded(name, "b"))
    (source, same) = (Source { padded: bytes, size }, Source { padded: again, size })
    saved = Saved.of(source)
    expect saved.source().name() == name.bytes
    expect saved.matches(same) and saved.source().hash(key) == same.hash(key)
    expect not saved.matches(Source { padded: bytes, size: size - 1 })
    expect not saved.matches(Source { padded: bytes, size: size + 1 })

    for at in 0..size {
      var changed = copy bytes
      changed[at] = 'b'
      other = Source { padded: changed, size }
      expect not saved.matches(other) and other.hash(key) != source.hash(key)
    }
  }
}
