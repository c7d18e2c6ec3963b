// The panel in the corner, which says how the chain is getting on and where the nutrients are.
import widgets/toasts
import ./life/chain { Chain, widest_gap }
import ./life/herd { herd_name }
import ./rules/nutrients { supply }
import ./session

live totals = session.snapshot.valley.pasture.ledger.totals()
live is_won = session.snapshot.valley.is_won()

fn progress(reached: Chain, has_won: Bool) -> Text {
  made = "{reached.rings.with_noun("ring", "rings")} on the gravel"
  rings = if reached.cut_off.is_empty() {
    made
  } else {
    "{made}, with {reached.cut_off.size} not yet linked"
  }

  if has_won {
    won = "{rings}. The chain has reached the ice."
    return if reached.paces_to_ice is some(gap) and gap > widest_gap {
      "{won} The ice has since drawn back, and is {gap} paces away."
    } else {
      won
    }
  }

  paces = reached.paces_to_ice else return "{rings}. No chain has left the meadow yet."
  "{rings}. The chain is {paces} paces from the ice."
}

task announce_birth {
  restart on session.play.newborn

  id = session.play.newborn else return
  cria = session.snapshot.valley.llamas[id]
  toasts.show(
    "The new grass has brought a cria. {cria.name()} is born to the {herd_name(cria.herd)} herd."
  )
}

// A win is never taken back, so this runs once for each valley.
task celebrate {
  run while session.play.has_just_won

  toasts.show(
    "The gardens have reached the ice! There's a whole valley left to green.",
    kind: :success,
    duration: 12s,
  )
}

table Store | label: Str {
  soil      | "Soil"
  plants    | "Plants"
  llamas    | "Llamas"
  dung      | "Dung"
}

fn amount_in(store: Store) -> Int {
  match store {
    :soil => @totals.soil
    :plants => @totals.plants
    :llamas => @totals.animals
    :dung => @totals.dung
  }
}

pub view Almanac() {
  <header class="almanac panel">
    <h1>"Gardens the Llamas Leave"</h1>
    <p class="progress">{progress(session.snapshot.valley.chain, @is_won)}</p>
    <div class="shares">
      for store in Store.all {
        <span
          class="in-{store.name}"
          style.width="{F64(amount_in(store)) * 100.0 / F64(supply)}%"
        ></span>
      }
    </div>
    <dl class="stores">
      for store in Store.all {
        <div class="in-{store.name}">
          <dt>{store.label}</dt><dd>{amount_in(store).with_commas()}</dd>
        </div>
      }
    </dl>
    <p class="total">"{Store.all.sum(amount_in).with_commas()} nutrients in all"</p>
    if session.is_unkept {
      <p class="unkept" role="alert">"This valley isn't being kept."</p>
    }
  </header>
}
