// Where the browser keeps the diary.
import page
import storage
import widgets/toasts
import ./diary { Diary, is_intact }
import ./fair { Fair }

const diary_key = "diary"

// The diary comes from the first of these that has one, and is saved only there. :unsent is the one
// area that outlasts a browser's crash, and earlier versions of the page used :local.
const areas: List<page.StorageArea> = [:unsent, :local]

// After a crash the diary is out of date for a moment, and a save would make it so for good.
// on.ready runs once that moment is over, on every load.
pub helper saved_play(on.outside_change, on.ready) {
  live earlier = storage.slot(diary_key, Diary(), from_text: Diary.salvage, area: areas[1])

  live slot = storage.slot(
    diary_key,
    @earlier.value,
    from_text: Diary.salvage,
    area: areas[0],
    on.outside_change: on.outside_change(),
  )

  pub live diary = @slot.value
  pub var is_ready = false

  // A tab that's been asleep may not have heard of another's saves.
  pub fn read_again() { @slot.read_again() }

  pub fn record(played: Fair) { @slot.change(it => it.record(played)) }

  // Nothing tells a page that a crash took nothing. But a file is read only once :unsent has put
  // back what it can, and the read ends even where storage is refused. test/reopening.py checks the
  // order.
  task wait_for_diary {
    _ = await Storage.get_file(diary_key)
    read_again()
    on.ready()
    @is_ready = true
    warn_of_damage()
  }
}

// The earlier diary is never rewritten, so its damage counts only until it's been carried over.
fn warn_of_damage() {
  text = areas.filter_map(area => Storage.get(area, diary_key)).first() else return
  if not is_intact(text) {
    toasts.show("Some saved play couldn’t be read.", kind: :warning, duration: 10s)
  }
}
