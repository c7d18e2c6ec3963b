// The card for the llama that was tapped, which shows the rules at work in one animal.
import icons { Icon }
import ./life/herd { herd_name }
import ./life/llama { Activity }
import ./life/terrain
import ./rules/pasture { tolerance }
import ./session

// A llama has its head down for a moment before it finds that the grass is too smelly to bite.
table describe(activity: Activity, is_put_off: Bool) -> Str {
  :standing             | _    => "Looking around"
  :walking(:grass)      | _    => "Looking for a mouthful"
  :walking(:pile)       | _    => "Walking to a familiar pile"
  :walking(:dry_ground) | _    => "Looking for dry ground"
  :walking(:pennant)    | _    => "Walking to the pennant"
  :walking(:salt)       | _    => "Going to the salt"
  :walking(:herd)       | _    => "Keeping up with the herd"
  :walking(:stroll)     | _    => "Strolling"
  :grazing              | true => "Sniffing the grass"
  :grazing              | _    => "Grazing"
  :recoiling            | _    => "Turning down smelly grass"
  :relieving            | _    => "Adding to a dung pile"
  :licking              | _    => "Licking salt"
  :chewing              | _    => "Chewing the cud"
}

pub view Portrait(id: Size) {
  live animal = session.snapshot.valley.llamas[id]
  live hunger = session.snapshot.valley.pasture.hunger(id)
  live smell = session.snapshot.valley.pasture.piles.smell_at(terrain.spot_under(@animal.at))

  <section class="portrait panel {herd_name(@animal.herd)}" aria-label="The llama that you tapped">
    <h2>
      {@animal.name()} if @animal.growth < 1 { ", a cria" }
    </h2>
    <button class="ghost icon small" aria-label="Close" on.click={session.let_go()}>
      <Icon name={icons.x}/>
    </button>
    <p>{describe(@animal.activity, @smell > tolerance(@hunger))}</p>
    <dl class="figures">
      <div><dt>"Hunger"</dt><dd>"{@hunger}%"</dd></div>
      <div><dt>"Smell here"</dt><dd>{@smell}</dd></div>
      <div><dt>"Tolerance"</dt><dd>{tolerance(@hunger)}</dd></div>
    </dl>
  </section>
}
