// The everyday English that the game knows. Other words work too, with a guess at what they are.

// `stray` is a word that may not even be a noun.
pub type Kind = person | place | tool | object | stray

// A proper name takes no "the".
pub data Sense { kind: Kind, is_proper: Bool = false }

pub fn sense_of(word: Str) -> Sense? { senses.get(word) }

// A few things go by another word too. The list is the same on every Friday, so it tells the
// examiner nothing.
pub fn usual_word(word: Str) -> Text {
  match word {
    "gâteau" | "gâteaux" | "gateaux" => "gateau"
    "elevator" => "lift"
    "cellar" => "basement"
    "closet" => "cupboard"
    "rooftop" => "roof"
    "caretaker" => "janitor"
    else => word
  }
}

// Whether a word is only grammar, a number or small talk, and names nothing.
pub fn is_filler(word: Str) -> Bool { fillers.has(word) or word.ends_with("n't") }

pub fn is_adjective(word: Str) -> Bool { adjectives.has(word) }

// After a sure title, a name needs no capital. Most of the others are ordinary words too, as in
// "I miss brown bread". A short title can take a stop, but unless it's sure, only as spelled here.
pub table Title | spelling: Str | is_sure: Bool | is_short: Bool {
  mr            | "Mr"          | true          | true
  mrs           | "Mrs"         | true          | true
  ms            | "Ms"          | true          | true
  dr            | "Dr"          | false         | true
  madam         | "Madam"       | false         | false
  miss          | "Miss"        | false         | false
  mister        | "Mister"      | false         | false
  sir           | "Sir"         | false         | false
}

pub fn title_of(typed: Str) -> Title? {
  Title.all.first_where(title => typed.equals_no_case_ascii(title.spelling))
}

// Whether a stop straight after this word belongs to a title, as in "Dr." or "MRS.".
pub fn takes_stop(typed: Str) -> Bool {
  title = title_of(typed) else return false
  title.is_short and (title.is_sure or typed == title.spelling)
}

const senses = all_senses()
const adjectives = Set.of(adjective_words.words().map(word => "{word}"))
const fillers = Set.of("{filler_words} {number_words} {title_words}".words().map(word => "{word}"))

fn all_senses() -> Map<Text, Sense> {
  var all = Map<Text, Sense>()
  for word in people.words() { all[word] = Sense { kind: :person } }
  for word in names.words() { all[word] = Sense { kind: :person, is_proper: true } }
  for word in places.words() { all[word] = Sense { kind: :place } }
  for word in place_names.words() { all[word] = Sense { kind: :place, is_proper: true } }
  for word in tools.words() { all[word] = Sense { kind: :tool } }
  for word in objects.words() { all[word] = Sense { kind: :object } }
  for word in object_names.words() { all[word] = Sense { kind: :object, is_proper: true } }
  all
}

// Animals count, since they can keep a lookout.
const people = """
  accountant alpaca aunt baby badger baker bear bee bishop boss brother butler butterfly cat chicken
  child clown colleague courier cousin cow dad daughter dentist doctor dog donkey duck elephant
  father ferret fox friend ghost goat goldfish goose grandfather grandma grandmother grandpa granny
  hamster hedgehog horse husband intern janitor king landlord lawyer llama manager milkman mom
  monkey mother mouse mum neighbor neighbour nephew niece nun otter owl parrot penguin pig pigeon
  pirate plumber policeman pony postman queen rabbit receptionist sheep sister son squirrel swan
  teacher thief tortoise uncle vicar walrus wasp weasel wife
  """

const names = """
  alfred alice barry billy bob brenda brian carol colin dave derek doris emily fred gary gerald
  graham janet jim john karen keith kelly kevin lily linda margaret mary maureen mike mildred molly
  nigel paddington paul peter polly sally sandra sarah steve susan tom trevor winifred
  """

const places = """
  allotment attic basement bathroom beach bedroom boardroom canteen castle church cinema circus
  corridor cupboard farm forest garage garden greenhouse gym hospital hotel house kitchen library
  lift lighthouse moon museum office park pub roof school sea seaside shed shop station supermarket
  swamp toilet zoo
  """

const place_names = """
  accounts america belgium england france italy london norway paris peru portugal scotland seville
  spain swindon wales
  """

const tools = """
  accordion axe bagpipes banjo bassoon bicycle broom bucket canoe catapult chainsaw crowbar flute
  fork forklift guitar hammer harpoon kazoo kettle knife ladder ladle lawnmower magnet mop pencil
  piano protractor rope ruler scissors shoehorn shovel spade spanner spatula spoon toaster
  toothbrush tractor trombone trowel trumpet tuba tweezers violin wheelbarrow whisk
  """

const objects = """
  apple bacon banana bath bed beer belly birthday biscuit boat book bread breakfast brolly bus
  butter cake car carpet cereal cheese cheesecake chocolate coffee coins computer cookie crumbs
  cupcake custard desk dessert diet dinner egg family fern fish football frosting gateau golf gravy
  hat holiday holly honey icing jam jar jelly lemon lolly lunch marmalade milk money music orange
  oven paperwork pie pizza plate porridge potato printer prize pudding rain ribbon sandwich sausage
  seaweed slice sock soup sponge stapler sugar tea television theft toast traffic train trophy
  trousers turnip tweed umbrella weather wedding wine
  """

const object_names = "christmas monday tuesday wednesday thursday friday saturday sunday"

const adjective_words = """
  awful bad best big black blue brown cold dear favorite favourite fine first fresh good great green
  happy hot huge innocent last little long mild new nice normal old other own pretty rainy real red
  sad same short small strong sunny sweet tall terrible thick thin tiny very warm white whole
  wonderful worst wrong young
  """

// The last few are what's left of "4th" or "3pm" once the digits have gone.
const number_words = """
  zero one two three four five six seven eight nine ten eleven twelve thirteen fourteen fifteen
  sixteen seventeen eighteen nineteen twenty thirty forty fifty sixty seventy eighty ninety dozen
  hundred thousand million billion second third fourth fifth sixth seventh eighth ninth tenth
  eleventh twelfth thirteenth fourteenth fifteenth sixteenth seventeenth eighteenth nineteenth
  twentieth thirtieth fortieth fiftieth sixtieth seventieth eightieth ninetieth hundredth thousandth
  sixes twenties thirties forties fifties sixties seventies eighties nineties st nd rd th pm ish
  o'clock
  """

const title_words = Title.all.map(title => title.name).join(" ")

const filler_words = """
  a able about above across actually admit adore after afternoon again against ago ah aint all
  almost alone along already alright also although always am among an and another answer any anybody
  anymore anyone anything anyway anywhere are arent around as ask at ate away back be became because
  become been before began begin behind being believe below beside besides better between bit both
  bought bring brought but buy by call came can cannot cant care certain cheers come comes coming
  comment could couldnt course darent day days deny depend did didnt do does doesnt doing done dont
  down drank drink drive dunno during each early eat eaten eating eats eh either else enjoy enough
  er erm even evening ever every everybody everyone everything everywhere except fact fancy far feel
  felt few find fond for forget forgot found from full gave get getting give given go goes going
  gone got guess ha had hadnt haha half happen hard has hasnt hate have havent having he hear heard
  hello help her here hers herself hey hi hid hide high him himself his hm hmm hold home hope how
  however i idea if im in indeed inside instead into is isnt it its itself ive just keep kept kind
  knew know known lasts late later least leave left less let like live lol look looking lost lot
  love made make making man many matter may maybe me mean meant met might mightnt mind mine more
  morning most much must mustnt my myself nah near need neednt neither never next night no nobody
  none nope nor not nothing now nowhere of off often oh ok okay on once only onto or others oughtnt
  our ours out outside over own owns pardon past people perhaps person play please prefer put
  question quite ran rather read recall remember remind ride right rode run said sat saw say see
  seem seen seldom send sent several shall shant she should shouldnt show since sit so some somebody
  someone something sometimes somewhat somewhere soon sorry sort spend spent spread stand start stay
  still stop stuff such suppose sure suspect swear ta take taken taking talk taste tell than thank
  thanks that the their theirs them themselves then there these they theyre thing think thinking
  this those though thought through till time to today together told tomorrow too took toward tried
  true try trying turn twice uh um under understand unless until up upon us use used using visit
  wait want was wasnt watch way we wear week well went were werent what whatever when whenever where
  whether which while who whom whose why will wish with within without wont wore work worse would
  wouldnt wow yeah year yep yes yesterday yet you your youre yours yourself
  """
