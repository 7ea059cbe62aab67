// A browser that's killed can lose a minute of its local storage, but keeps its files. So what's
// saved is copied to a file, and put back if the local storage turns out to be older.
//
// Stet's `:unsent` area does much the same, but under other keys, so a tab that's still on an
// earlier version would stop sharing its games with this one.
import browser
import json { Json }

const file_key = "was-that-a-bid.backup"

// When the last backup was made. It has a key of its own, which an earlier version leaves alone.
const stamp_key = "was-that-a-bid.backed-up-at"

data Backup { stamp: Int, texts: List<(Text, Text)> }
Backup is Json { is_saved = true }

pub helper of(keys: [Str], on.restore) {
  var has_looked = false

  task restore {
    if await read() is some(backup) and backup.stamp > local_stamp() {
      for (key, text) in backup.texts { _ = Storage.set(:local, key, text) }
      _ = Storage.set(:local, stamp_key, "{backup.stamp}")
      on.restore()
    }

    @has_looked = true
  }

  // The stamp is written after the saves and before the file. So the file's is only ever the later
  // one if the local storage has lost something.
  pub action update() {
    restart if running

    await until @has_looked
    stamp = max(Clock.now().ms(), local_stamp() + 1)
    _ = Storage.set(:local, stamp_key, "{stamp}")
    texts = keys.filter_map(key => (Text(key), try Storage.get(:local, key)))
    _ = await Storage.set_file(
      file_key,
      File([json.encode(Backup { stamp, texts })], "backup.json"),
    )
  }
}

fn local_stamp() -> Int { Storage.get(:local, stamp_key)?.to_int() else 0 }

fn read() -> Backup? {
  :found(file) = await Storage.get_file(file_key) else return none
  json.try_decode<Backup>(try await Files.read_text(file))
}
