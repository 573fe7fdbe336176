// Where the album's entries are stored. Each is a file of its own, so damage to one spares the
// others, and two tabs can't write over each other's.
import browser
import page
import ../paint/print { Format }
import ../rules/album
import ../rules/chair { Chair }
import ../rules/entry { Entry, Label, from_file }

pub const folder = "album/"

// The browser may never answer a read, so a file is given up on for now after this long.
const patience = 5s

// One of the album's files, and what came of reading it. An unread one may be sound the next time.
pub data Listing { key name: Text, condition: Condition }
pub type Condition = sound(label: Label, picture: File?) | damaged | unread

// When the latest shave that the browser wouldn't keep ended.
pub var refused: Moment? = none

pub action keep(chair: Chair, ended_at: Moment, ice: HTMLCanvasElement?) {
  queue if running

  // Nothing makes way for a shave until it's safely stored.
  claim before discard(_) { store returned true }

  // A shave is worth keeping even if the browser won't give up its picture.
  picture = (await picture_bytes(chair, ice)) else []
  if not await store(Entry { ..Entry(chair, ended_at), picture }) {
    @refused = ended_at
    return
  }

  tidy()
}

// This waits for the other entries, so it's apart from `keep`, where the next shave would wait too.
action tidy() {
  queue if running

  // A file that couldn't be read this time may be a regular's best.
  claim before discard(going) { going.condition is not :unread }

  listings = await read_listings() else return
  for index in surplus_of(listings) {
    if listings[index].condition is not :unread { await discard(listings[index]) }
  }
}

fn picture_bytes(chair: Chair, ice: HTMLCanvasElement?) -> List<u8>? {
  sheet = try print.new_sheet(chair, try ice, :miniature)
  blob = try await print.of_sheet(sheet, chair, try ice, :miniature)
  await Files.read_bytes(File([blob], "scroll"))
}

fn picture_file(picture: [u8]) -> File? {
  if picture.is_empty() {
    none
  } else {
    Files.from_bytes("scroll", Format.miniature.media_type, picture)
  }
}

// Files are numbered, since the clock may be put back.
fn store(entry: Entry) -> Bool {
  files = await Storage.files(folder) else return false
  latest = files.filter_map(((name, _)) => name.strip_prefix(folder)?.cut('-').0.to_int()).max()
  name = "{folder}{((latest else 0) + 1).zero_pad(9)}-{page.uuid()}"
  await Storage.set_file(name, Files.from_bytes("shave", "", entry.to_file()))
}

// If this fails, the list leaves the entry out, and the next shave's tidying tries again.
fn discard(going: Listing) { _ = await Storage.set_file(going.name, none) }

fn surplus_of(listings: [Listing]) -> List<Int> {
  album.surplus(listings.map(it => if it.condition is :sound(label, _) { label } else { none }))
}

// The album, newest first, or none if the browser won't let it be read.
pub fn list() -> List<Listing>? {
  var listings = try await read_listings()
  for index in reverse surplus_of(listings) { _ = listings.remove(index) }
  listings.reversed()
}

// These are oldest first. They're read side by side, so that their waits don't add up.
fn read_listings() -> List<Listing>? {
  files = try await Storage.files(folder)
  await all_of(files, ((name, file)) => listing_of(name, await read_in_time(file)))
}

fn listing_of(name: Str, contents: List<u8>?) -> Listing {
  claim result.name == name and (result.condition is :unread) == (contents is none)

  whole = contents else return Listing { name, condition: :unread }
  entry = from_file(whole) else return Listing { name, condition: :damaged }
  Listing { name, condition: :sound(entry.label, picture_file(entry.picture)) }
}

pub fn fetch(name: Str) -> Entry? {
  :found(file) = await Storage.get_file(name) else return none
  from_file(try await read_in_time(file))
}

fn read_in_time(file: File) -> List<u8>? {
  await race(
    () => await streamed(file),
    () => {
      await sleep(patience)
      none
    },
  )
}

// If a file has been emptied on disk, its stream ends at once, where Chromium's other reads hang.
fn streamed(file: File) -> List<u8>? {
  buffer = await Response(file.stream()).array_buffer() catch _ { return none }
  buffer.list()
}
