// Keeps the loaded records in the browser. They're kept as a file with just the known columns, so
// that long notes take no room, and every cell is checked again when they're read back.
import json { Json }
import ./rules/egg { Egg }
import ./rules/record_writing
import ./rules/records

pub const key = "records"

pub data Loaded { file_name: Text, eggs: List<Egg> }

data Kept { file_name: Text, csv: Text }

Kept is Json { is_saved = true }

// Gives false if the browser won't keep them.
pub fn keep(loaded: Loaded) -> Bool {
  kept = Kept { file_name: loaded.file_name, csv: record_writing.write(loaded.eggs) }
  if Storage.set(:local, key, json.encode(kept)) { return true }

  // Older records mustn't come back after a reload, and pass for these.
  forget()
  false
}

pub fn forget() { _ = Storage.set(:local, key, none) }

pub fn has_records() -> Bool { Storage.get(:local, key) is not none }

pub fn recall() -> Loaded? {
  kept = try json.try_decode<Kept>(try Storage.get(:local, key))
  eggs = records.read_back(kept.csv) catch _ { return none }
  Loaded { file_name: kept.file_name, eggs }
}
