// The card for the llama that was tapped, which shows the rules at work in one animal.
import icons { Icon }
import ./life/llama { Activity }
import ./life/terrain
import ./rules/pasture { tolerance }
import ./session
import ./toolbar { herd_name }

table describe(activity: Activity) -> Str {
  :standing         => "Looking around"
  :walking(:grass)  => "Looking for a mouthful"
  :walking(:pile)   => "Walking to a familiar pile"
  :walking(:salt)   => "Going to the salt"
  :walking(:herd)   => "Keeping up with the herd"
  :walking(:stroll) => "Strolling"
  :grazing          => "Grazing"
  :recoiling        => "Turning down smelly grass"
  :relieving        => "Adding to a dung pile"
  :licking          => "Licking salt"
  :chewing          => "Chewing the cud"
}

pub view Portrait(id: Size) {
  live animal = session.world.llamas[id]
  live hunger = session.world.pasture.hunger(id)
  live smell = session.world.pasture.piles.smell_at(terrain.spot_under(@animal.at))

  <section class="portrait panel {herd_name(@animal.herd)}" aria-label="The llama that you tapped">
    <h2>
      {@animal.name()} if @animal.growth < 1 { ", a cria" }
    </h2>
    <button class="ghost icon small" aria-label="Close" on.click={session.let_go()}>
      <Icon name={icons.x}/>
    </button>
    <p>{describe(@animal.activity)}</p>
    <dl class="figures">
      <div><dt>"Hunger"</dt><dd>"{@hunger}%"</dd></div>
      <div><dt>"Smell here"</dt><dd>{@smell}</dd></div>
      <div><dt>"Tolerance"</dt><dd>{tolerance(@hunger)}</dd></div>
    </dl>
  </section>
}
