// Saves the fleet to a file and reads it back, since a browser's storage is easily lost.
import browser
import icons { Icon }
import json { Json }
import locale
import uploads
import widgets/dialog
import widgets/toasts
import ../fleet
import ../rules/yacht { Yacht }

data Backup { yachts: Map<Text, Yacht> }
Backup is Json { is_saved = true }

pub view BackupButtons() {
  <div class="row">
    <small class="muted">
      "Everything is kept in this browser alone. A first visit has three sample yachts."
    </small>
    <button class="small ghost end" on.click={download()}>
      <Icon name={icons.download}/>"Save a backup"
    </button>
    <uploads.FileButton
      class="small ghost"
      accept=".json"
      multiple={false}
      on.files={for file in value { restore(file) }}
    >
      <Icon name={icons.upload}/>"Restore a backup"
    </uploads.FileButton>
  </div>
}

fn download() {
  text = json.encode(Backup { yachts: fleet.yachts })
  Files.download(File([text], "handback-{fleet.today()}.json"))
}

fn read_backup(text: Str) -> Backup? {
  backup = try json.try_decode<Backup>(text)
  if backup.yachts.all((id, _) => is_plain(id)) { backup } else { none }
}

// The page's own ids all are. An id is part of an address, and under one such as "" or "../x" a
// yacht could never be opened or removed.
fn is_plain(id: Str) -> Bool {
  not id.is_empty() and id.bytes.all(byte => byte is 'a'..='z' | '0'..='9' | '-')
}

action restore(file: File) {
  skip if running

  text = await Files.read_text(file) else ""
  backup = read_backup(text) else {
    toasts.show("That file isn't a Handback backup, or it has been altered.", kind: :error)
    return
  }

  replaced = backup.yachts.keys().filter_map(id => fleet.yachts.get(id)?.name)
  if not replaced.is_empty() {
    detail = "Whatever has been recorded for {locale.list(replaced)} since the backup will be lost."
    if not await dialog.confirm(
      "Restore this backup?",
      detail: detail,
      accept: "Restore",
      is_destructive: true,
    ) {
      return
    }
  }

  fleet.restore(backup.yachts)
  toasts.show("Restored {backup.yachts.size.with_noun("yacht", "yachts")}.", kind: :success)
}
