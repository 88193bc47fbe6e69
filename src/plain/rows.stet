// A block whose entries have been split into fields, once for all the indexes that share a scan.
import ../encoding/fields
import ../planning/feed { Check, Feed, Pick }
import ../schema { Definition }
import ../storage/blocks

pub type Rows {
  records: List<u8>,
  bounds: List<Size>,  // for each row, where each field begins, and then where the last one ends
  stride: Size,
  pub readonly count: Size,
}

pub fn split(take records: List<u8>, definition: Definition) -> Rows {
  formats = definition.parts().map(part => (definition.kind_of(part), part.order()))
  var bounds = List<Size>(), at = 0, count = 0
  while at < records.size {
    entry = blocks.next_entry(records, edit at)
    var start = at - entry.size
    for (kind, order) in formats {
      bounds.push(start)
      start += fields.size_of_first(records[start..at], kind, order)
    }

    bounds.push(start)
    count += 1
  }

  Rows { records, bounds, stride: formats.size + 1, count }
}

// Puts a row's entry for the feed's target in `entry`, and returns the size of its presorted
// fields. Returns none if the target leaves the row out.
pub fn Rows.make_entry(self, row: Size, feed: Feed, edit entry: List<u8>) -> Size? {
  if not (feed.checks.is_empty() or @passes(row, feed.checks, edit entry)) { return none }
  entry.clear()
  for pick in feed.picks[..feed.presorted] { @put_field(row, pick, edit entry) }
  presorted_size = entry.size
  for pick in feed.picks[feed.presorted..] { @put_field(row, pick, edit entry) }
  presorted_size
}

// `field` is only somewhere to work.
fn Rows.passes(self, row: Size, checks: [Check], edit field: List<u8>) -> Bool {
  checks.all(check => match check {
    :single(pick, condition) => {
      field.clear()
      @put_field(row, pick, edit field)
      condition.test.accepts(field)
    }
    :any_of(branches) => branches.any(branch => @passes(row, branch, edit field))
  })
}

inline fn Rows.put_field(self, row: Size, pick: Pick, edit out: List<u8>) {
  start = out.size
  slot = row * @stride + pick.position
  out.extend(@records[@bounds[slot]..@bounds[slot + 1]])
  if pick.from == pick.to and not pick.lower { return }
  fields.restore(edit out[start..], pick.from)
  if pick.lower { fields.lower(edit out[start..]) }
  fields.arrange(edit out[start..], pick.to)
}
