// Keeps the desk in a folder, so that closing the terminal loses no embargo and no conflict.
import error
import idmap { Id }
import io
import json { Json }
import system
import ./desk { Bar, Conflict, Desk, Editor, Refusal }
import ./links { Link }
import ./names { Name }
import ./stories { Story }
import ./views

part storage_loading

// Ids mean nothing outside a run, so the file links a story to its editor by name.
data SavedDesk {
  editors: List<Name>,
  conflicts: List<Conflict>,
  links: List<Link> = [],  // An older desk has none.
  stories: List<SavedStory>,
}

data SavedStory { story: Story, editor: Name? }

SavedDesk is Json { is_saved = true }

// `saved` is the file as it was last read or written. It shows when there's nothing new to save,
// and when something else has written there. A new desk counts as empty, and has no file until it
// changes.
pub type Storage { file: Path, lock: io.Lock, saved: List<u8>, is_new: Bool }
  claim if @is_new { @saved == encode(Desk()).bytes }

// Returns the saved desk, and keeps any other run out of the folder until the Storage is dropped.
// Loading an older desk may write lines to standard error.
pub fn open(folder: Path) -> (Storage, Desk) {
  io.make_folders(folder)
  lock = io.lock("{folder}/", 0s) catch io.Error { reason: :busy, .. } {
    fail error.other("this desk is open in another terminal")
  }

  // The last run may have stopped partway through a save, leaving a file that a power cut could
  // undo.
  io.sync(folder)
  file: Path = "{folder}/desk.json"
  found = read_if_there(file)
  is_new = found is none
  saved = found else encode(Desk()).into_bytes()
  desk = load(saved)
  (Storage { file, lock, saved, is_new }, desk)
}

// Whether the desk has changed since it was last read or written.
pub fn Storage.is_behind(self, desk: Desk) -> Bool { encode(desk).bytes != @saved }

pub fn Storage.save(edit self, desk: Desk) {
  // It only skips a desk that the file already has.
  claim if succeeds {
    @saved == encode(desk).bytes
      and (@saved == old @saved or last io.save(_, written) returned _ and written == @saved)
  }

  // The file is looked at every time. It then has this desk, unless an empty desk needs none.
  claim if succeeds {
    (last io.save(_, written) returned _ and written == encode(desk).bytes)
      or (last read_if_there(checked) returned found
        and identical(checked, old @file)
        and (found else encode(Desk()).bytes) == encode(desk).bytes)
  }

  // It never replaces a desk that this run hasn't seen.
  claim before io.save(file, _) {
    identical(file, old @file)
      and last read_if_there(checked) returned found
      and identical(checked, file)
      and (found is none or found == old @saved)
  }

  contents = encode(desk).into_bytes()

  // The lock doesn't stop a copy, or a run that began after the folder was moved.
  on_disk = read_if_there(@file)
  if on_disk is some(found) and found != @saved {
    fail error.other("something else has changed desk.json, so it was left as it is")
  }

  if contents == @saved and (on_disk is not none or @is_new) { return }
  io.save(@file, contents)
  (@saved, @is_new) = (contents, false)
}

fn read_if_there(file: Path) -> List<u8>? {
  io.read(file) catch io.Error { reason: :missing, .. } { return none }
}

fn encode(desk: Desk) -> Text {
  saved = SavedDesk {
    editors: desk.editors.values.map(editor => editor.name),
    conflicts: desk.conflicts,
    links: desk.links.all,
    stories: desk.stories.ids().map(id => SavedStory {
      story: desk.stories.at(id),
      editor: desk.editor_of(id).map(editor => desk.editors.at(editor).name),
    }),
  }

  json.pretty(json.encode(saved)) + "\n"
}
