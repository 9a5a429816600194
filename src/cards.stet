// The examiner's list of harmless questions, in the order that he'd ask them if nothing jumped.
// It's the same list whatever you did.
import ./lexicon { Kind }

// A card's name is the word that he stresses.
pub table Card | question: Str {
  weather      | "Mild WEATHER for the time of year, wouldn't you say?"
  marmalade    | "Do you take MARMALADE in the mornings?"
  holiday      | "Going anywhere nice on HOLIDAY?"
  stapler      | "Are you happy with your STAPLER?"
  music        | "Do you care for MUSIC?"
  fern         | "How is the FERN in reception looking, to your eye?"
  traffic      | "Much TRAFFIC on the way in?"
  lunch        | "What do you generally do about LUNCH?"
  umbrella     | "Do you own the UMBRELLA that you use?"
  printer      | "How would you describe your relationship with the PRINTER?"
  toast        | "How do you like your TOAST?"
  orange       | "Can you peel an ORANGE in one piece?"
  jar          | "Have you ever been defeated by a JAR?"
  butter       | "Should BUTTER be kept in the fridge?"
  crumbs       | "Are you troubled by CRUMBS at all?"
  mouse        | "Could you ever be friends with a MOUSE?"
  spain        | "Have you any strong feelings about SPAIN?"
  ribbon       | "Can you tie a RIBBON nicely?"
  pony         | "Were you ever promised a PONY?"
  coins        | "Do you pick up COINS in the street?"
  sugar        | "Do you take SUGAR?"
  tea          | "Whose turn is it to make the TEA?"
  cake         | "Would you call yourself a CAKE person?"
  birthday     | "Did anyone remember your last BIRTHDAY?"
  plate        | "Do you warm a PLATE before you use it?"
  prize        | "Have you ever won a PRIZE?"
  trophy       | "Where would you keep a TROPHY, if it came to that?"
  oven         | "When did you last clean your OVEN?"
  sponge       | "Flannel or SPONGE?"
  icing        | "Is ICING any good for a sprained ankle?"
  slice        | "Do you tend to SLICE, at golf?"
  friday       | "Do you look forward to FRIDAY?"
  jam          | "Which goes on first, the JAM or the cream?"
  breakfast    | "Is BREAKFAST really the most important meal?"
}

// The cards that he tries next, in order, if the needle jumps at this one.
pub fn Card.see_also(self) -> List<Card> {
  match self {
    :weather => [:umbrella, :holiday]
    :marmalade => [:toast, :orange, :jar]
    :holiday => [:spain, :weather]
    :stapler => [:printer]
    :music => [:birthday]
    :fern => [:mouse]
    :traffic => [:jam]
    :lunch => [:breakfast, :plate]
    :umbrella => [:weather, :fern]
    :printer => [:stapler, :jam]
    :toast => [:butter, :crumbs]
    :orange => [:ribbon, :spain]
    :jar => [:sugar, :coins]
    :butter => [:toast, :plate]
    :crumbs => [:mouse, :cake]
    :mouse => [:printer, :crumbs]
    :spain => [:holiday, :orange]
    :ribbon => [:pony, :cake]
    :pony => [:trophy, :ribbon]
    :coins => [:prize, :jar]
    :sugar => [:cake, :tea]
    :tea => [:breakfast, :sugar]
    :cake => [:icing, :birthday, :prize]
    :birthday => [:music, :cake]
    :plate => [:lunch, :crumbs]
    :prize => [:trophy, :ribbon]
    :trophy => [:pony, :prize]
    :oven => [:sponge]
    :sponge => [:cake, :oven]
    :icing => [:cake, :sugar]
    :slice => [:toast, :cake]
    :friday => [:holiday, :lunch]
    :jam => [:traffic, :marmalade]
    :breakfast => [:marmalade, :tea]
  }
}

// He ends by reading out lists, to learn where, how and with whom.
pub table LineUp | kind: Kind | preamble: Str {
  places         | :place     | "Nearly done. I shall read out some places:"
  tools          | :tool      | "Now some everyday implements:"
  company        | :person    | "Lastly, some individuals:"
}

pub table usual_suspects(line_up: LineUp) -> Str {
  :places  => "basement cupboard lift roof"
  :tools   => "protractor ruler shoehorn trowel"
  :company => "courier intern janitor pigeon"
}

pub table closing_words(line_up: LineUp) -> Str {
  :places  => "Been anywhere like that lately?"
  :tools   => "Are you handy at all?"
  :company => "Is there anything that you would like to add?"
}
