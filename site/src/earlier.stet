// The earlier candies, which are saved in the browser.
//
// Each is a file of its own, so it takes none of the recipe's room, and damage to it costs no
// other. A file is never altered, and its name begins with a number that's above those before it.
// The list is what comes of putting them all on a shelf in that order.
import json
import page
import router
import storage
import widgets/toasts
import ./rules/shelf { Candy, Entry, Shelf }

const folder = "earlier/"

// It's none until the files have been read.
pub var listed: Shelf? = none
pub var damaged_count = 0
pub var is_refused = false

// A file takes a moment to store, and a reload may come first. So candies wait here, oldest first.
live waiting = storage.slot("waiting", List<Candy>(), area: :session, shows_notice: false)

live other_tabs = storage.watch(folder, on.outside_change: refresh())

task read_at_start { refresh() }

pub fn keep(candy: Candy) { @waiting.change(it => it.push(candy)) }

task store_waiting {
  run while not @waiting.value.is_empty()

  while (copy @waiting.value.first()) is some(candy) {
    if not await store(candy) {
      toasts.show(
        "This browser wouldn't keep the candy that you replaced. Only Undo can bring it back.",
        kind: :warning,
        duration: 0s,
      )
    }

    refresh()
    @waiting.change(it => _ = it.remove(0))
  }
}

// What's waiting doesn't outlast the tab.
task ask_before_closing {
  run while not @waiting.value.is_empty()

  await router.ask_before_leaving("Your earlier candy is still being saved. Leave anyway?")
}

fn store(candy: Candy) -> Bool {
  files = await Storage.files(folder) else return false
  number = (files.filter_map(((name, _)) => number_of(name)).max() else 0) + 1

  // Two tabs may pick the same number at once.
  name = "{folder}{number.zero_pad(10)}-{page.uuid()}"
  await Storage.set_file(name, Files.from_bytes("candy", "application/json", json.encode(candy)))
}

fn number_of(name: Str) -> Int? { name[folder.size..].cut('-').0.to_int() }

pub action refresh() {
  queue if running

  found = await Storage.files(folder)
  @is_refused = found is none
  files = found else return
  var fresh = Shelf(), readable = List<Text>()
  for (name, file) in files {
    fresh.put(await read_entry(name, file) else continue)
    readable.push(name)
  }

  @listed = copy fresh
  @damaged_count = files.size - readable.size

  // A file is removed only once those that have pushed it off the shelf are safely stored.
  for name in readable {
    if not fresh.entries.any(entry => entry.name == name) { _ = await Storage.set_file(name, none) }
  }
}

fn read_entry(name: Str, file: File) -> Entry? {
  if @listed?.entries.first_where(entry => entry.name == name) is some(known) { return known }
  text = try await Files.read_text(file)
  Entry { name, candy: Frozen.of(try json.try_decode<Candy>(text)) }
}
