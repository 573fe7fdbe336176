// The shaves that have been kept, which the shop shows in a dialog.
import icons { Icon }
import locale
import storage
import widgets/dialog
import ../rules/entry { Label }
import ../state/game
import ../state/shelf { Listing }

type Contents = loading | refused | listed(List<Listing>)

pub view Album(on.close) {
  var contents = Contents.loading
  var outside_changes = 0
  live other_tabs = storage.watch(shelf.folder, on.outside_change: @outside_changes += 1)

  // These looked whole, but were found not to play out as they were flown.
  var spoiled = Set<Text>()

  task load {
    restart on @outside_changes

    @contents = if await shelf.list() is some(listings) { :listed(listings) } else { :refused }
  }

  // Flying a shave again can take a second or so, so the page says so before it starts.
  action open(name: Text) {
    skip if running

    await sleep(30ms)
    if (await shelf.fetch(name))?.open() is some(chair) {
      game.reopen(chair)
    } else {
      @spoiled.add(name)
    }
  }

  <dialog.Dialog class="album sheet" aria-label="The album" on.close={on.close()}>
    <header class="row">
      <h2>
        if open.running { "Opening it…" } else { "The album" }
      </h2>
      <button class="icon" aria-label="Close the album" on.click={on.close()}>
        <Icon name={icons.x}/>
      </button>
    </header>
    match @contents {
      :loading => {}
      :refused => <p>"This browser won't let the album be read."</p>
      :listed(listings) => {
        if listings.is_empty() {
          <p>"It's empty. Each shave that you fly to its end goes in here."</p>
        }
        <ol>
          for listing in listings {
            <li>
              if listing.condition is :sound(label, picture) and not @spoiled.has(listing.name) {
                <button class="plain" on.click={open(listing.name)}>
                  if picture is some(file) { <img file={file} alt=""/> }
                  <Caption label={label}/>
                </button>
              } else {
                <p role="status">"This shave can't be opened."</p>
              }
            </li>
          }
        </ol>
      }
    }
  </dialog.Dialog>
}

view Caption(label: Label) {
  <span>
    <strong>{label.customer}</strong>
    if label.is_retouched { " " <b class="retouched">"Retouched"</b> }
  </span>
  <span>"Neck {label.percent}% whole, {label.strokes.with_noun("stroke", "strokes")}"</span>
  <small>{locale.date_time(label.ended_at)}</small>
}
