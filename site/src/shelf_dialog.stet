// The dialog that shows the shelf, where valleys are begun, opened, saved and deleted.
import browser
import storage
import uploads
import widgets/dialog
import ./life/valley { Number, Valley, last_number }
import ./session
import ./shelf { Contents, Loan, Place, place_count }
import ./snapshot { Snapshot }

fn clock(seconds: Int) -> Text {
  "{seconds / 3600}:{(seconds / 60 % 60).zero_pad(2)}:{(seconds % 60).zero_pad(2)}"
}

fn describe(number: Number, world: Valley) -> Text {
  rings = world.chain.rings.with_noun("ring", "rings")
  line = "Valley {number}, {clock(world.age())} old: {rings}, {world.llamas.size} llamas."
  age = world.age_at_win() else return line
  "{line} Reached the ice at {clock(age)}."
}

fn parse_number(typed: Str) -> Number? { Number.of(try typed.trim().to_int()) }

// ## What can be done

// Time stands still while it shows. It shows from the start if the last valley can't be read.
pub var is_showing = session.is_stand_in

pub fn show() {
  session.keep()
  @is_showing = true
}

fn hide() { @is_showing = false }

fn switch_to(take loan: Loan) {
  session.open(loan)
  hide()
}

// This is as it was last read, and what's done to a place starts by reading that again.
var places = List<Contents>()

// Why the last thing that was tried didn't work, and in which place.
var complaint: (Place, Text)? = none

const changed_meanwhile = "Another tab has just changed this place."

fn read_places() {
  @places = List.filled_by(place_count, place => Contents.of(Place(place)))
}

fn complain(place: Place, text: Str) {
  read_places()
  @complaint = (place, text)
}

// Puts the open valley away. If it can't be kept, the viewer decides whether to go on.
fn may_leave() -> Bool {
  session.keep()
  if not session.is_unkept { return true }
  await dialog.confirm(
    "Leave this valley?",
    detail: "It isn't being kept, so you'll lose what you haven't saved to a file.",
    accept: "Leave it",
    is_destructive: true,
  )
}

action open(take listed: Contents) {
  skip if running

  if not await may_leave() { return }
  loan = listed.again()?.borrow() else return complain(listed.place, changed_meanwhile)
  switch_to(loan)
}

fn put(place: Place, take newcomer: Snapshot) {
  if not await may_leave() { return }
  if not Contents.of(place).is_empty() { return complain(place, changed_meanwhile) }
  switch_to(Loan.of_new(place, newcomer))
}

action begin(place: Place, typed: Text) {
  skip if running

  number =
    parse_number(typed) else return complain(place, "Choose a number from 1 to {last_number}.")
  await put(place, Snapshot.begin(number))
}

fn read_file(file: File) -> Snapshot? {
  if Files.size(file) > snapshot.most_bytes { return none }
  Snapshot.read(try await Files.read_text(file))
}

action open_file(place: Place, file: File) {
  skip if running

  found = await read_file(file) else return complain(place, "That file isn't a valley.")
  await put(place, found)
}

fn save_file(saved: Snapshot) {
  Files.download(Files.from_bytes("valley-{saved.number}.json", "application/json", saved.text()))
}

action delete(take listed: Contents) {
  skip if running

  is_sure = await dialog.confirm(
    "Delete this valley?",
    detail: line_of(listed),
    accept: "Delete it",
    is_destructive: true,
  )

  if not is_sure { return }
  now = listed.again() else return complain(listed.place, changed_meanwhile)
  if not now.remove() {
    return complain(now.place, "The browser wouldn't delete it.")
  }

  @complaint = none
  read_places()
}

// ## What's shown

fn line_of(contents: Contents) -> Text {
  kept = contents.kept else return "Can't be read"
  describe(kept.snapshot.number, kept.snapshot.valley)
}

pub view ShelfDialog() {
  live other_tabs = storage.watch(shelf.key_prefix, on.outside_change: read_places())

  task start_afresh {
    @complaint = none
    read_places()
  }

  <dialog.Dialog class="shelf" aria-label="Valleys" on.close={hide()}>
    <h2 tabindex="-1" autofocus>"Valleys"</h2>
    if session.place is none { <div class="place current placeless"><OpenValley/></div> }
    <ol>
      for contents in @places key contents.place {
        is_current = session.place == contents.place
        <li class="place" class.current={is_current} aria-current={is_current}>
          if is_current and not session.is_elsewhere {
            <OpenValley/>
          } else if contents.is_empty() {
            <EmptyPlace place={contents.place}/>
          } else {
            <ShelvedValley contents={contents}/>
          }
          if @complaint is some((place, text)) and place == contents.place {
            <p class="danger" role="alert">{text}</p>
          }
        </li>
      }
    </ol>
    <button class="primary" on.click={hide()}>"Back to the valley"</button>
  </dialog.Dialog>
}

view OpenValley() {
  <p class="line">{describe(session.snapshot.number, session.snapshot.valley)}</p>
  <small>
    match session.standing {
      :placeless => "It's open, but it isn't on the shelf."
      :refused => "It's open, but the browser won't keep it."
      :kept | :elsewhere => "It's open now."
    }
  </small>
  <div class="row">
    if session.place is not none { <button on.click={hide()}>"Open"</button> }
    <button on.click={save_file(session.snapshot)}>"Save to a file"</button>
  </div>
}

view ShelvedValley(contents: Contents) {
  <p class="line">{line_of(contents)}</p>
  <div class="row">
    if contents.kept is some(kept) {
      <button on.click={open(contents)}>"Open"</button>
      <button on.click={save_file(kept.snapshot)}>"Save to a file"</button>
    }
    if session.place != contents.place { <button on.click={delete(contents)}>"Delete"</button> }
  </div>
}

view EmptyPlace(place: Place) {
  var typed = "{1 + Random.below(last_number)}"

  <p class="line muted">"An empty place"</p>
  <div class="row">
    <form class="row" on.submit={begin(place, @typed)}>
      <input aria-label="The new valley's number" inputmode="numeric" value={edit @typed}/>
      <button>"Begin a valley"</button>
    </form>
    <uploads.FileButton multiple={false} on.files={for file in value { open_file(place, file) }}>
      "Open a file"
    </uploads.FileButton>
  </div>
}
