// The file of a batch's stored statistics. Its header's numbers are little-endian.
//
//   4 bytes   "CKB1"
//   8 bytes   the size of the rest, after this header
//   4 bytes   the CRC-32 of the rest
//   the rest  a Batch, in Stet's binary format

import bytes { Bytes }
import crc
import ./halves { Half }
import ./statistics { MeasuredCheck, Stored }
import ./tiling { Grid }
import ./verdicts { Criteria, FieldRules, Thresholds }

pub const magic = "CKB1"
const header_size = 16

// `thresholds` and `field_rules` are the ones that the batch was scanned with.
pub data Batch { thresholds: Thresholds, entries: List<Entry>, field_rules: FieldRules? }

Batch is Bytes { is_saved = true }

pub fn Batch.criteria(self) -> Criteria {
  Criteria { thresholds: @thresholds, field_rules: @field_rules }
}

pub data Entry { name: Text, content: Content }

// A rejected file is kept, so that a review can't pass a batch that the scan didn't.
pub type Content = measured(StoredCheck) | rejected(Text)

// Each statistic has a list of its own, since those are packed more tightly than records are.
pub data StoredCheck { grid: Grid, means: List<Half>, spreads: List<Half>, directions: List<Half?> }
  where means.size == grid.tile_count(), spreads.size == means.size, directions.size == means.size

pub fn store(check: MeasuredCheck) -> StoredCheck {
  tiles = check.tiles.map(tile => tile.store())
  StoredCheck {
    grid: check.grid,
    means: tiles.map(tile => tile.mean),
    spreads: tiles.map(tile => tile.spread),
    directions: tiles.map(tile => tile.direction),
  }
}

pub fn StoredCheck.load(self) -> MeasuredCheck {
  tiles = List.filled_by(@means.size, index => {
    Stored { mean: @means[index], spread: @spreads[index], direction: @directions[index] }.load()
  })

  MeasuredCheck { grid: @grid, tiles }
}

pub proof fn storing_keeps_every_verdict(check: MeasuredCheck, thresholds: Thresholds) {
  claim store(check).load().grid == check.grid
  claim verdicts.judge_all(store(check).load(), thresholds) == verdicts.judge_all(check, thresholds)

  prove every tile in check.tiles {
    verdicts.judge(tile.store().load(), thresholds) == verdicts.judge(tile, thresholds)
  } by {
    verdicts.storing_keeps_the_verdict(tile, thresholds)
  }
}

pub proof fn storing_keeps_all_writing(check: MeasuredCheck, ink: Half) {
  claim verdicts.find_writing(store(check).load(), ink) == verdicts.find_writing(check, ink)
}

pub table BadBatch | message: LogLine {
  not_a_batch      | "it isn't a file of stored statistics"
  wrong_length     | "its header disagrees with its length"
  damaged          | "its contents are damaged"
}

pub fn Batch.encode(self) -> List<u8> {
  body = bytes.encode(self)
  concat([magic, u64(body.size).le_bytes(), crc.crc32(0, body).le_bytes(), body])
}

pub fn decode(file: [u8]) -> Batch fails BadBatch {
  claim if succeeds { file.size >= 16 and file.size == 16 + Int(file.load_le64(4)) }

  if file.size < header_size or not file.starts_with(magic) { fail :not_a_batch }
  body = file[header_size..]
  if file.load_le64(4) != u64(body.size) { fail :wrong_length }
  if file.load_le32(12) != crc.crc32(0, body) { fail :damaged }
  bytes.try_decode<Batch>(body) else fail :damaged
}

pub proof fn a_batch_reads_back(batch: Batch) { claim decode(batch.encode()) == batch }
