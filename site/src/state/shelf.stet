// Where the album's entries are stored. Each is a file of its own, so damage to one spares the
// others, and two tabs can't write over each other's.
import browser
import page
import ../paint/print { Format }
import ../rules/album
import ../rules/chair { Chair }
import ../rules/entry { Entry, Label, from_file }

pub const folder = "album/"

// The browser may never answer a read, so a file is given up on for now after this long.
const patience = 5s

// An entry as the list shows it. A damaged one has no label, and nor has one that couldn't be read.
pub data Page { key name: Text, label: Label? = none, picture: File? = none, was_read: Bool = true }

// When the latest shave that the browser wouldn't keep ended.
pub var refused: Moment? = none

pub action keep(chair: Chair, ended_at: Moment, ice: HTMLCanvasElement?) {
  queue if running

  // Nothing makes way for a shave until it's safely stored.
  claim before discard(_) { store returned true }

  // A shave is worth keeping even if the browser won't give up its picture.
  picture = (await encoded(chair, ice)) else []
  if not await store(Entry { ..Entry(chair, ended_at), picture }) {
    @refused = ended_at
    return
  }

  tidy()
}

// This waits for the other entries, so it's apart from `keep`, where the next shave would wait too.
action tidy() {
  queue if running

  // A file that couldn't be read this time may be a regular's best.
  claim before discard(going) { going.was_read }

  pages = await read_pages() else return
  for index in surplus_of(pages) {
    if pages[index].was_read { await discard(pages[index]) }
  }
}

fn encoded(chair: Chair, ice: HTMLCanvasElement?) -> List<u8>? {
  blob = try await print.of_scroll(chair, try ice, :miniature)
  await Files.read_bytes(File([blob], "scroll"))
}

fn decoded(picture: [u8]) -> File? {
  if picture.is_empty() {
    none
  } else {
    Files.from_bytes("scroll", Format.miniature.media_type, picture)
  }
}

// Files are numbered, since the clock may be put back.
fn store(shave: Entry) -> Bool {
  files = await Storage.files(folder) else return false
  latest = files.filter_map(((name, _)) => name.strip_prefix(folder)?.cut('-').0.to_int()).max()
  name = "{folder}{((latest else 0) + 1).zero_pad(9)}-{page.uuid()}"
  await Storage.set_file(name, Files.from_bytes("shave", "", shave.to_file()))
}

// If this fails, the list leaves the entry out, and the next shave's tidying tries again.
fn discard(going: Page) { _ = await Storage.set_file(going.name, none) }

fn surplus_of(pages: [Page]) -> List<Int> { album.surplus(pages.map(it => it.label)) }

// The album, newest first, or none if the browser won't let it be read.
pub fn list() -> List<Page>? {
  var pages = try await read_pages()
  for index in reverse surplus_of(pages) { _ = pages.remove(index) }
  pages.reversed()
}

// These are oldest first. They're read side by side, so that their waits don't add up.
fn read_pages() -> List<Page>? {
  files = try await Storage.files(folder)
  await all_of(files, ((name, file)) => page_of(name, await read_in_time(file)))
}

fn page_of(name: Str, contents: List<u8>?) -> Page {
  claim result.name == name and result.was_read == (contents is not none)

  whole = contents else return Page { name, was_read: false }
  shave = from_file(whole) else return Page { name }
  Page { name, label: shave.label, picture: decoded(shave.picture) }
}

pub fn fetch(name: Str) -> Entry? {
  :found(file) = await Storage.get_file(name) else return none
  from_file(try await read_in_time(file))
}

fn read_in_time(file: File) -> List<u8>? {
  await race(
    () => await streamed(file),
    () => {
      await sleep(patience)
      none
    },
  )
}

// If a file has been emptied on disk, its stream ends at once, where Chromium's other reads hang.
fn streamed(file: File) -> List<u8>? {
  buffer = await Response(file.stream()).array_buffer() catch _ { return none }
  buffer.list()
}
