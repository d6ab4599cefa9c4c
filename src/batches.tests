import ./layouts
import ./samples { Sample }

fn batch_of(check: StoredCheck) -> Batch {
  entries: List<Entry> = [
    Entry { name: "a", content: :measured(check) },
    Entry { name: "b", content: :rejected("bad") },
  ]
  Batch { thresholds: verdicts.defaults, entries, field_rules: none }
}

fn sample_batch(dpi: Int) -> Batch { batch_of(store(statistics.measure(Sample { dpi }.draw()))) }

test "a batch reads back, and takes under six bytes for each tile" {
  batch = sample_batch(100)
  expect decode(batch.encode()) == batch
  expect batch.encode().size < 6 * 38 * 18
}

test "a file that's cut short or too long is refused" {
  file = sample_batch(10).encode()
  for size in 0..16 { expect decode(file[..size]) fails :not_a_batch }
  for size in 16..file.size { expect decode(file[..size]) fails :wrong_length }
  expect decode(file + [0]) fails :wrong_length
}

test "a flipped bit is noticed wherever it is" {
  file = sample_batch(10).encode()
  for bit in 0..8 * file.size {
    var damaged = copy file
    damaged[bit / 8] ^= u8(1) << (bit % 8)
    expected: BadBatch = if bit < 32 {
      :not_a_batch
    } else if bit < 96 {
      :wrong_length
    } else {
      :damaged
    }

    expect decode(damaged) fails problem and problem == expected
  }
}

test "a damaged file with a good checksum is refused, or else can be judged" (
  position: u16,
  byte: u8,
) {
  var file = sample_batch(5).encode()
  file[16 + position % (file.size - 16)] = byte
  file.store_le32(12, crc.crc32(0, file[16..]))
  batch = decode(file) catch :damaged { return }
  for entry in batch.entries {
    if entry.content is :measured(check) {
      expect verdicts.judge_all(check.load(), batch.thresholds).size == check.grid.tile_count()
    }
  }
}

test "a stored layout reads back, and is refused if a file couldn't have given it" {
  layout = layouts.parse("first 1 2 3 4 5\nfirsu 1 2 3 4 5")
  batch = Batch { ..sample_batch(5), field_rules: FieldRules { layout, ink: 7 } }
  expect decode(batch.encode()) == batch

  var file = batch.encode().replace("firsu", each("first", "fir\nu"))
  file.store_le32(12, crc.crc32(0, file[16..]))
  expect decode(file) fails :damaged
}
