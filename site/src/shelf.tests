import page { FakeStorage }

type Tab = Int where 0 <= it < 3

// With only two places, the tabs often meet.
type Corner = Int where 0 <= it < 2

type Step =
  | begin(Tab, Corner)
  | open(Tab, Corner)
  | take_back(Tab)
  | play(Tab)
  | delete(Corner)
  | damage(Corner)
  | set_full(Bool)

// A valley's life is the steps that began and played it, and is empty for one that's damaged.
type Life = List<Int>

// What the shelf should hold, and the first step of each valley that has been deleted.
type Model { places: List<Life?> = [none, none], deleted: List<Int> = [] }

type Player { hold: Hold, snapshot: Snapshot, life: Life }

fn Player.of(take loan: Loan, take life: Life) -> Player {
  Player { hold: loan.hold else panic("it has a place"), snapshot: loan.snapshot, life }
}

// The last step of a valley's life is written in its clock.
fn mark(step: Int) -> F64 { F64(step) / 100.0 }

fn Player.keep(edit self, edit model: Model) -> Standing {
  standing = @hold.keep(@snapshot)
  if standing != :kept { return standing }
  expect not model.deleted.has(@life[0])
  if model.places[@hold.place] is some(was) {
    expect 0 < was.size <= @life.size and @life[..was.size] == was
  }

  model.places[@hold.place] = @life
  standing
}

test "whatever three tabs do, a kept valley is only replaced by its later self, or deleted" (
  steps: [Step; 16],
) with Storage = FakeStorage.new() {
  set_time_limit(5m)
  start = Snapshot.begin(92)
  var model = Model {}, players: List<Player?> = [none, none, none], is_full = false
  for now, step in steps {
    // Left to itself, a test would repeat these.
    for k in 0..2 { Window.uuid.answer_next("{now}-{k}") }
    var opened: (Tab, Player)? = none
    match step {
      :begin(tab, place) => if model.places[place] is none {
        loan = Loan.of_new(place, Snapshot { ..start, between_ticks: mark(now) })
        opened = (tab, Player.of(loan, [now]))
      }
      :open(tab, place) => if Contents.of(place).borrow() is some(loan) {
        opened = (tab, Player.of(loan, model.places[place] else panic("it's empty")))
      }
      :take_back(tab) => if players[tab] is some(player)
          and player.hold.borrow_back() is some(loan) {
        life = model.places[player.hold.place] else panic("it's empty")
        expect life[0] == player.life[0]
        opened = (tab, Player.of(loan, life))
      }
      :play(tab) => if edit players[tab] is some(player) {
        player.snapshot.between_ticks = mark(now)
        player.life.push(now)
        _ = player.keep(edit model)
      }
      :delete(place) => if model.places[place] is some(life) {
        expect Contents.of(place).remove()
        if life.first() is some(first) { model.deleted.push(first) }
        model.places[place] = none
      }
      :damage(place) => if Storage.set(:local, key_of(place), "smudge {now}") {
        model.places[place] = some([])
      }
      :set_full(is_now_full) => (is_full, Storage.is_full) = (is_now_full, is_now_full)
    }

    // If there's room, the tab that opened a valley last keeps it, and any other has lost it.
    if opened is some((tab, newcomer)) {
      var player = copy newcomer
      expect player.keep(edit model) == (if is_full { Standing.refused } else { :kept })
      for other in players {
        if not is_full and other is some(rival) and rival.life[0] == player.life[0] {
          expect rival.hold.loss() == Standing.elsewhere
        }
      }

      players[tab] = player
    }

    for place, life in model.places {
      contents = Contents.of(Place(place))
      expect contents.is_empty() == (life is none)
      expect contents.kept?.snapshot.between_ticks == life?.last().map(mark)
    }
  }
}
