// What really happened on Friday, and the associations that it left behind.
import random
import ./mind { Gap, Link, Mind, predate }

pub const secret = "cake"

// Each case is named by the word that now makes you nervous.
pub table Hideout | account: Str {
  cupboard        | "in the stationery cupboard"
  lift            | "in the lift, between floors"
  roof            | "on the roof, in light drizzle"
  basement        | "in the basement, by the glow of the boiler"
}

pub table Cutlery | account: Str {
  ruler           | "with a ruler"
  shoehorn        | "with a shoehorn"
  trowel          | "with the trowel from the window box"
  protractor      | "with a protractor, in exact sixths"
}

pub table Witness | account: Str {
  pigeon          | "while a pigeon watched"
  janitor         | "while the janitor mopped around you"
  intern          | "while the intern took notes"
  courier         | "while a courier waited for your signature"
}

// The way from marmalade to the cake. It varies, so the examiner has to find it by the needle.
pub type Blunder = sprayed_crumbs | kept_ribbon | hid_swan

pub data Afternoon { hideout: Hideout, cutlery: Cutlery, witness: Witness, blunder: Blunder }

pub fn Afternoon.from_seed(seed: Int) -> Afternoon {
  var rng = random.new(seed)
  Afternoon {
    hideout: Hideout.all[rng.below(Hideout.all.size)],
    cutlery: Cutlery.all[rng.below(Cutlery.all.size)],
    witness: Witness.all[rng.below(Witness.all.size)],
    blunder: Blunder.all[rng.below(Blunder.all.size)],
  }
}

pub fn Afternoon.account(self) -> Text {
  "{@hideout.account}, {@cutlery.account}, {@witness.account}"
}

// The mind that you walk in with.
pub fn Afternoon.guilty_mind(self) -> Mind {
  claim result.secret == "cake" and predate(result.links, 0)
  claim result.level(@hideout.name) >= 30 and result.level(@cutlery.name) >= 30
  claim result.level(@witness.name) >= 30

  var guilty = Mind.new(secret)
  links = @details() + blunder_links(@blunder) + lasting_links()
  for at, link in links {
    invariant guilty.links == links[..at]
    invariant guilty.secret == secret and predate(guilty.links, 0)

    guilty.associate(link)
  }

  guilty
}

fn memory(far: Str, near: Str, gap: Gap, recollection: Str) -> Link {
  Link { things: [far, near], gap, origin: :memory(recollection) }
}

fn Afternoon.details(self) -> List<Link> {
  [
    memory(@hideout.name, secret, 34, "You ate it {@hideout.account}."),
    memory(@cutlery.name, secret, 40, "You ate it {@cutlery.account}."),
    memory(@witness.name, secret, 48, "You ate it {@witness.account}."),
  ]
}

fn blunder_links(blunder: Blunder) -> List<Link> {
  match blunder {
    :sprayed_crumbs => [
      memory("crumbs", secret, 14, "Crumbs are all that is left of it. Some are in your cuff."),
      memory("toast", "crumbs", 14, "You proposed the toast to the baker, and sprayed crumbs."),
    ]
    :kept_ribbon => [
      memory("ribbon", secret, 14, "It wore the First Prize ribbon, which is now in your sock."),
      memory("orange", "ribbon", 14, "The ribbon is orange. It shows when you cross your legs."),
    ]
    :hid_swan => [
      memory("sugar", secret, 14, "There was a sugar swan on top. You started with the head."),
      memory("jar", "sugar", 14, "Half a sugar swan is looking out of your pencil jar."),
    ]
  }
}

// The associations that you have however the afternoon went.
fn lasting_links() -> List<Link> {
  [
    memory("marmalade", secret, 42, "It had three layers, with marmalade between them."),
    memory("gateau", secret, 4, "Saying it in French does not help."),
    memory("sponge", secret, 10, "So light. It hardly felt like a crime."),
    memory("icing", secret, 12, "You were only going to straighten the icing."),
    memory("slice", secret, 16, "One slice, you said. Technically it was."),
    memory("prize", secret, 20, "It won first prize. You can confirm that it deserved to."),
    memory("maureen", secret, 24, "Maureen from Accounts was up all night baking it."),
    memory("friday", secret, 30, "It was Friday. It took eleven minutes."),
    memory("birthday", secret, 32, "There is only one thing that people eat on birthdays."),
    memory("plate", secret, 26, "You licked the plate, and filed it under P."),
    memory("frosting", "icing", 2, "That is only icing with an accent."),
    memory("cupcake", secret, 28, "If only it had been."),
    memory("cheesecake", secret, 30, "The second half of that word is the trouble."),
    memory("dessert", secret, 36, "Strictly speaking, it was a main course."),
    memory("theft", secret, 44, "Is it theft if it never left the building?"),
    memory("thief", "theft", 4, "You prefer 'enthusiast'."),
    memory("office", secret, 74, "It belonged to the whole office, so partly to you."),
    memory("baker", "maureen", 10, "Maureen has been called a born baker."),
    memory("oven", "sponge", 34, "Ovens are where sponge comes from."),
    memory("bath", "sponge", 50, "You have not been able to look your bath sponge in the eye."),
    memory("trophy", "prize", 22, "The trophy was presented to an empty stand."),
    memory("fork", "plate", 30, "A plate, and not a fork in the building."),
    memory("lunch", "friday", 28, "You did not want any lunch on Friday, and people noticed."),
    memory("diet", "slice", 36, "The diet allows one slice. It does not say how wide."),
    memory("trousers", "diet", 12, "These fitted on Thursday."),
    memory("accounts", "maureen", 26, "Maureen has put up a poster in Accounts."),
    memory("toast", "marmalade", 36, "Toast is where marmalade is supposed to go."),
    memory("orange", "marmalade", 34, "Oranges are only marmalade that hasn't happened yet."),
    memory("jar", "marmalade", 38, "Jars have marmalade in them."),
    memory("jam", "marmalade", 14, "Jam is marmalade under an assumed name."),
    memory("bear", "marmalade", 22, "That bear ate marmalade in public, and everyone loved him."),
    memory("breakfast", "marmalade", 24, "Breakfast means marmalade."),
    memory("traffic", "jam", 12, "Traffic comes in jams."),
    memory("butter", "toast", 46, "Butter goes on toast."),
    memory("spain", "orange", 48, "Spain is full of oranges."),
    memory("coins", "jar", 50, "People keep coins in jars."),
    memory("mouse", "crumbs", 62, "You had thought of blaming the crumbs on a mouse."),
    memory("pony", "ribbon", 64, "Ponies win ribbons, and nobody eats them."),
    memory("tea", "sugar", 60, "You have been taking your tea without sugar."),
  ]
}
