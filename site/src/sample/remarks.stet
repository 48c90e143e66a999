// What the made-up senders say in their own words. Choices are written as [one|another], and
// <place> and <years> are filled in.
import ../rules/submission { Stance }

pub const places: List<Text> = [
  "the library", "Mill Lane", "the bridge", "the post office", "Okafor's bakery", "the clinic",
  "Chapel Row", "the laundromat", "Tanner's Corner", "the old cinema", "the pharmacy", "Kiln Road",
  "the market hall", "St. Brigid's", "the swimming pool", "Wren Court", "the fire station",
]

pub const years: List<Text> = [
  "two years", "three years", "five years", "six years", "nine years", "a decade", "twelve years",
  "fifteen years", "twenty years", "26 years", "thirty years", "most of my life",
]

pub const introductions: List<Text> = [
  "I have [lived|rented|worked] [near|behind|opposite] <place> for <years>.",
  "My [mother|father|sister|grandson|partner] [lives|works|volunteers] [beside|above|close to] <place>.",
  "I'm a [nurse|plumber|teacher|bus driver|student|chef|cleaner|midwife] and pass <place> [twice a day|at dawn|after dark|most days].",
  "We [moved|came back|retired] here from [the coast|the city|abroad|a farm] [last spring|in 2019|years ago].",
  "After <years> [running|managing|helping at] [a cafe|a barber's|a food bank|a daycare] I know this street.",
  "I [never|rarely|don't usually] [write to the council|answer surveys|get involved], but this [matters|is personal|is different].",
  "Our [kitchen|bedroom|office|balcony] [looks onto|faces|overlooks] <place>.",
  "I [went to|spoke at|sat through] the [meeting|open house|exhibition] at <place> [on Tuesday|last week|in the rain].",
  "As a [new parent|widower|landlord|night worker|dog owner|carer] I [use|cross|walk] the street [daily|at all hours|constantly].",
  "I am [17|24|38|52|67|74|81|88] and have [known|loved|put up with] this [road|area|neighborhood] for <years>.",
]

const for_it: List<Text> = [
  "A [van|truck|taxi|speeding car] [clipped|nearly hit|just missed] [me|my son|my neighbor|our dog] outside <place> [in March|last winter|on Monday].",
  "[Crossing|Getting over] to <place> takes [nerve|ages|a sprint] when [it's dark|school lets out|it rains].",
  "I would [cycle|walk|ride] to <place> [tomorrow|every day|gladly] if it [felt safe|weren't so frightening|were calmer].",
  "The new [trees|benches|planters] would make [summer|a heatwave|waiting] [bearable|pleasant|less grim] around <place>.",
  "[Two strollers|A wheelchair and a pram|Even two people] [can't|cannot] pass on the sidewalk [by|outside] <place>.",
  "My [daughter's|son's|wife's|own] asthma [flares up|gets worse|is awful] whenever traffic [idles|backs up|stands] near <place>.",
  "The number [4|12|31|56] bus [loses|wastes] [five|ten|fifteen] minutes behind [double-parked cars|delivery vans|turning traffic].",
  "[Honestly|Frankly|Truth is] I [spend more|stay longer|shop more] in streets where I can [sit outside|hear myself think|let the kids wander].",
  "They [did this|tried it|built one] in [Eastfield|my home town|Port Ellen] and [trade went up|nobody wants it undone|the shops are full].",
  "[Racing|Revving|Speeding] [cars|motorbikes] wake [us|the baby|the whole block] [most nights|at 2am|every weekend].",
  "We [sold|gave up|can't afford] [our car|a second car|the van] and [need|deserve|would love] a [decent|safer] way to <place>.",
  "The drain by <place> [floods|overflows|backs up] [every storm|each fall|constantly], so the rain gardens [are overdue|make sense|will help].",
  "[Half|Most|Plenty] of those spaces are [filled|taken|hogged] all day by [commuters|the same few cars|shop staff].",
  "My [dad|aunt|grandmother|friend] stopped [going|walking] to <place> because the [lights change too fast|curbs are so high|traffic scares everyone].",
  "I [broke my wrist|lost a tooth|wrote off a bike] when a [door|car door] opened [on me|without warning] near <place>.",
  "[Teenagers|Kids|Students] could get to <place> [by themselves|without a lift|on their own] [for once|at last|like we did].",
  "It would be [lovely|wonderful|a joy] to [meet friends|drink a coffee|read] outside <place> without [shouting|the fumes|the roar].",
  "[Climate|Clean air|Safety] [targets|promises|pledges] mean [nothing|little] unless [something changes|streets change|you act] [here|on the ground].",
]

const against_it: List<Text> = [
  "I [drive|take|bring] my [mother|husband|neighbor|father] to <place> [twice a week|on Fridays|most mornings] and need to [stop|park] [close by|at the door].",
  "My [tools|ladders|samples|instruments] [weigh a ton|fill a van|are heavy] and won't [fit|go] on [a bicycle|any bus].",
  "The [last|previous] works near <place> ran [six months|a year|two summers] late and [cost double|ruined trade|fixed nothing].",
  "[Spend|Put] the [money|four million|budget] [on|toward] [potholes|the library|street lights|policing] [instead|first].",
  "I [counted|saw|watched] [three|seven|nine|eleven] [bikes|cyclists] in [an hour|a whole morning] outside <place>.",
  "[Ambulances|Fire crews|Garbage trucks] already [struggle|get stuck|crawl] [around|near] <place> at [rush hour|five o'clock|school time].",
  "The [last bus|only bus] [home|to our side] leaves at [six|seven|8.15], [long before|hours before] my shift [ends|is over].",
  "[Takings|Sales|Bookings] [fell|dropped] by [a third|a quarter|half] when <place> was [fenced off|dug up|closed].",
  "[Nobody|No one] [knocked|asked us|sent a letter] [before|until after] the [drawings|plans|leaflets] were [printed|finished].",
  "People will [simply|just] [go|drive] to the [mall|retail park|superstore] where [parking is free|it's easy|they feel wanted].",
  "[Finding|Hunting for] a space near <place> already takes [twenty minutes|three laps|forever] [after work|on Saturdays].",
  "Who will [sweep|water|prune] [sixty|all those] trees when you can't [empty the bins|fix a lamp|mow the verge] at <place>?",
  "With my [hip|knees|heart|back] I can manage [fifty yards|one block|a few steps] and [no more|that's all].",
  "[Prettier|Fancier|Trendier] streets mean [higher rents|new landlords|pricier shops], and [we|families like mine|old tenants] [get pushed out|will have to leave].",
  "[Cyclists|Scooters|Delivery riders] [ignore|fly through|never stop at] the [lights|crossing] by <place> [as it is|already].",
  "[Funerals|Weddings|Sunday services] bring [dozens of|forty|so many] cars, [mostly|many] with [elderly|frail] [passengers|guests].",
]

const in_between: List<Text> = [
  "I [like|love|welcome] the [trees|crossings|benches] but [worry about|doubt|question] the [cost|timing|loading bays] near <place>.",
  "Could you [try|test|trial] it with [cones|planters|paint] for [a summer|six months|a year] [first|before digging]?",
  "[Keep|Leave|Save] [a few|ten|some] [short-stay|free|disabled] spaces [by|outside] <place> and I'd [agree|be content|say yes].",
  "The [drawings|maps|leaflets] don't [show|explain] what happens [at|around|behind] <place>.",
  "My [household|family|office] is [split|divided] [down the middle|over this], and [both sides have a point|so am I].",
  "[Please|Do] [schedule|phase|plan] the [digging|works] to [avoid|miss] [December|the school year|market days].",
  "A [crossing|signal|bus shelter] at <place> would [do more good|help more people] than [the rest|all of it] [combined|together].",
  "[Better|Brighter|Working] lighting [between here and|on the way to] <place> matters [more|most] to [me|women|us].",
  "Will [residents|traders|carers] get [permits|a discount|help] for the [garage|lot] behind <place>?",
  "What happens to [snow|leaves|trash day] in a lane that [narrow|tight], [especially|particularly] near <place>?",
]

pub fn reasons(stance: Stance) -> [Text] {
  match stance {
    :support => for_it
    :oppose => against_it
    :mixed | :unstated => in_between
  }
}

pub const first_names: List<Text> = [
  "Ada", "Amir", "Bea", "Bruno", "Carmen", "Chidi", "Dana", "Dmitri", "Edith", "Elias", "Farah",
  "Finn", "Grace", "Gus", "Hana", "Hugo", "Imani", "Ivan", "Jo", "Jamal", "Keiko", "Kwame", "Lena",
  "Luis", "Maeve", "Mateo", "Nadia", "Noah", "Olga", "Omar", "Priya", "Pete", "Quinn", "Rosa",
  "Ravi", "Sofia", "Sam", "Tess", "Tomás", "Uma", "Vera", "Victor", "Wen", "Walter", "Yara", "Zoë",
]

pub const last_names: List<Text> = [
  "Abbott", "Adeyemi", "Baker", "Bianchi", "Castillo", "Chen", "Dalton", "Desai", "Eriksen",
  "Farouk", "Fischer", "Garcia", "Goldberg", "Haddad", "Hughes", "Ito", "Jensen", "Kaplan", "Kim",
  "Kowalski", "Larkin", "Lopez", "Mbeki", "Moreau", "Murphy", "Nguyen", "Novak", "Okoro", "Ortiz",
  "Patel", "Petrov", "Quist", "Rahman", "Reyes", "Rossi", "Santos", "Shah", "Sullivan", "Tanaka",
  "Thorne", "Usman", "Vance", "Varga", "Walsh", "Weber", "Wright", "Xu", "Yilmaz", "Young", "Zhou",
]
