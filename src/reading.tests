// A helper for the tests that read files back.
import ./storage/lookup
import ./storage/relation { Reader }

// Returns the entries that begin with a prefix.
pub fn entries_of(take reader: Reader, prefix: [u8] = []) -> List<List<u8>> {
  source = lookup.open(reader)
  var found = List<List<u8>>()
  for position in source.blocks_with(prefix) {
    source.each_entry(position, prefix, entry => found.push(entry))
  }

  found
}
