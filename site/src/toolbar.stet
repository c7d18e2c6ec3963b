// The controls along the bottom of the window, and the keys that do the same.
import icons { Icon }
import widgets/shortcuts { Command }
import ./help { Help }
import ./life/herd { Plan, herd_name }
import ./life/salt
import ./rules/piles { HerdId, herd_count }
import ./session
import ./shelf_dialog
import ./viewer

table describe(plan: Plan) -> Str {
  :grazing => "grazing"
  :resting => "resting"
  :salting => "drawn to salt"
  :led     => "on its way"
  :staying => "settled"
}

pub type Order = take_salt | take_herd(HerdId) | pause | speed | smell | shelf | help

pub const commands: List<Command<Order>> = [
  Command { id: :take_salt, label: "Take the salt", keys: "s" },
  Command { id: :take_herd(0), label: "Lead the red herd", keys: "1" },
  Command { id: :take_herd(1), label: "Lead the gold herd", keys: "2" },
  Command { id: :take_herd(2), label: "Lead the blue herd", keys: "3" },
  Command { id: :pause, label: "Pause", keys: "p" },
  Command { id: :speed, label: "Fast forward", keys: "f" },
  Command { id: :smell, label: "Show the smell", keys: "m" },
  Command { id: :shelf, label: "Valleys", keys: "v" },
  Command { id: :help, label: "How the valley works", keys: "?" },
]

var is_helping = false

pub fn obey(order: Order) {
  match order {
    :take_salt => session.take_in_hand(none)
    :take_herd(id) => session.take_in_hand(if session.play.herd_in_hand == id { none } else { id })
    :pause => session.toggle_pause()
    :speed => viewer.toggle_speed()
    :smell => viewer.toggle_smell()
    :shelf => shelf_dialog.show()
    :help => @is_helping = not @is_helping
  }
}

fn hint() -> Text {
  if session.play.herd_in_hand is some(id) {
    return "Tap the ground to lead the {herd_name(id)} herd there. Full bellies make the best gardens."
  }

  if viewer.shows_smell {
    "No llama will graze in the orange, and only a hungry one will in the yellow."
  } else if session.snapshot.valley.has_unnoticed_lick() {
    "A lick is too far from the herds to draw them. Try leading a fed herd to it."
  } else if not session.snapshot.valley.chain.cut_off.is_empty() {
    "A garden circled in purple is cut off. Keep feeding it, or grow another in the gap below it."
  } else if not viewer.has_put_down_salt {
    "Tap the gravel to put down a salt lick, or tap a llama to lead its herd."
  } else {
    "A herd comes to salt once it has eaten. Tap a lick to pick it up."
  }
}

pub view Toolbar() {
  <footer class="controls">
    <p class="hint" role="status">{hint()}</p>
    <div class="toolbar panel">
      <button
        class="tool salt"
        aria-label="Salt lick"
        aria-pressed={session.play.herd_in_hand is none}
        on.click={obey(:take_salt)}
      >
        <b>"Salt"<span class="wide-only">" lick"</span></b>
        <small>"{session.snapshot.valley.licks.all.size} of {salt.most_licks} out"</small>
      </button>
      for id in 0..herd_count { <HerdButton id={id}/> }
      <Switch label="Pause" icon={icons.pause} is_on={session.snapshot.is_paused} order={:pause}/>
      <Switch label="Fast forward" icon={icons.fast_forward} is_on={viewer.is_fast} order={:speed}/>
      <Switch label="Show the smell" icon={icons.wind} is_on={viewer.shows_smell} order={:smell}/>
      <button class="ghost valleys" aria-haspopup="dialog" on.click={obey(:shelf)}>
        "Valleys"
      </button>
      <Switch
        label="How the valley works"
        icon={icons.circle_question_mark}
        is_on={@is_helping}
        order={:help}
      />
    </div>
  </footer>
  if @is_helping { <Help on.close={@is_helping = false}/> }
}

view Switch(label: Str, icon: icons.Drawing, is_on: Bool, order: Order) {
  <button
    class="ghost icon"
    aria-label={label}
    data-tip={label}
    aria-pressed={is_on}
    on.click={obey(order)}
  >
    <Icon name={icon}/>
  </button>
}

view HerdButton(id: HerdId) {
  live fullness = 100 - session.snapshot.valley.outlook(id).hunger

  <button
    class="tool {herd_name(id)}"
    aria-label="Lead the {herd_name(id)} herd"
    aria-pressed={session.play.herd_in_hand == id}
    on.click={obey(:take_herd(id))}
  >
    <b>{herd_name(id)}<span class="wide-only">" herd"</span></b>
    <small>{describe(session.snapshot.valley.herds[id].plan)}</small>
    <span class="belly" title="How full their bellies are">
      <span style.width="{@fullness}%"></span>
    </span>
  </button>
}
