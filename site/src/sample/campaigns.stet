// The form letters in the made-up consultation. Choices are written as [one|another].
import ../rules/submission { Stance }

// Senders usually leave a line as it is, and now and then reword it.
pub data Line { text: Text, reworded: Text = "" }

pub data Plan {
  stance: Stance,
  lines: List<Line>,
  senders: Int,

  // These are the chances that a sender adds words of their own, and that they send it again.
  personal: F64,
  repeat: F64,

  // The days on which its organizers asked people to write, counted from the opening.
  pushes: List<Int>,

  // How likely a sender is to live in each of the neighborhoods.
  reach: List<F64>,
}

const parking: List<Line> = [
  Line { text: "Dear Council," },
  Line { text: "Save our parking on Alder Street." },
  Line {
    text: "The redesign would remove 84 spaces that residents and visitors use every day.",
    reworded: "The redesign would remove 84 spaces that [my family|my clients|we|carers] [rely on|need|use] every [day|weekend|evening].",
  },
  Line {
    text: "Not everyone can ride a bike or wait for a bus.",
    reworded: "Not everyone can ride a bike [at my age|in January|with three kids|after a night shift|up that hill].",
  },
  Line {
    text: "Drivers pay for these roads and deserve to be heard.",
    reworded: "[Residents|Taxpayers|Working people|Pensioners] pay for these roads and deserve [to be heard|better|some respect].",
  },
  Line { text: "I urge you to reject the plan in full." },
]

// Someone took the parking letter, and turned it round.
const parking_reversed: List<Line> = [
  Line { text: "Dear Council," },
  Line { text: "Save our children on Alder Street." },
  Line { text: "The redesign would remove 84 spaces that residents and visitors use every day." },
  Line { text: "Good." },
  Line {
    text: "Not everyone can drive a car or wait for a bus.",
    reworded: "Not everyone can [afford|drive|be trusted with] a car or [a taxi|wants one].",
  },
  Line { text: "We all pay for these roads and deserve to be heard." },
  Line { text: "I urge you to approve the plan in full." },
]

const shops: List<Line> = [
  Line { text: "Keep Alder Street open for business." },
  Line {
    text: "I am a customer of the independent shops between Mill Lane and the bridge.",
    reworded: "I am a [loyal customer|supplier|former owner|neighbor] of the [independent|little|family] shops [near|by] the bridge.",
  },
  Line {
    text: "Eighteen months of roadworks would close many of them for good.",
    reworded: "Eighteen months of [digging|roadworks|dust and noise] would close [the bakery|the hardware store|half of them] for good.",
  },
  Line { text: "The plan leaves them nowhere to take deliveries." },
  Line { text: "Please withdraw it and talk to the traders first." },
]

const side_streets: List<Line> = [
  Line { text: "To the transport committee," },
  Line { text: "Don't push the traffic onto our side streets." },
  Line {
    text: "Your own model sends 2,000 more cars a day past our front doors.",
    reworded: "Your own model sends 2,000 more cars a day past [my bedroom window|the nursery|our front gate|the playground].",
  },
  Line { text: "These roads are too narrow for a fire engine to pass a queue." },
  Line { text: "We object until there is a plan for the whole area." },
]

const school: List<Line> = [
  Line { text: "Dear councillors," },
  Line { text: "Give our kids a safe walk to school." },
  Line {
    text: "Four hundred children cross Alder Street every morning.",
    reworded: "[My two|Our three|My sister's|Both my] children cross Alder Street every [morning|school day|single morning].",
  },
  Line {
    text: "Eleven people have been hurt there in the last three years.",
    reworded: "Eleven people have been hurt there in three years, [including my neighbor|and I saw one|one of them my friend].",
  },
  Line { text: "Shorter crossings and slower traffic would prevent the next injury." },
  Line { text: "Please approve the redesign before another term begins." },
]

const bikes: List<Line> = [
  Line { text: "Build the protected bike lanes now." },
  Line {
    text: "Alder Street is the missing link between the river path and the station.",
    reworded: "Alder Street is the missing link between [my home|the river path|my daughter's school] and [the hospital|the college|my work].",
  },
  Line {
    text: "Paint is not protection, so keep the concrete curb in the design.",
    reworded: "Paint is [NOT|never|no] protection, so [please keep|do not drop|insist on] the concrete curb.",
  },
  Line { text: "Every trip by bike frees up room for those who have to drive." },
  Line { text: "I support the scheme and ask you not to water it down." },
]

const access: List<Line> = [
  Line { text: "Put disabled access first." },
  Line { text: "We welcome wider sidewalks and level crossings." },
  Line {
    text: "But the bus islands make blind passengers cross a bike lane to board.",
    reworded: "But the bus islands make [me and my guide dog|my blind husband|wheelchair users] cross a [busy|fast] bike lane to board.",
  },
  Line { text: "Six accessible parking bays would also be lost." },
  Line { text: "Fix both and we will gladly back the project." },
]

pub const neighborhoods: List<Text> = [
  "Alder Street", "Millbrook", "Old Town", "Riverside", "Northgate", "Fern Hill", "Out of town",
]

pub const plans: List<Plan> = [
  Plan {
    stance: :oppose,
    lines: parking,
    senders: 560,
    personal: 0.1,
    repeat: 0.5,
    pushes: [9, 24, 38],
    reach: [0.5, 1.0, 1.0, 0.5, 2.5, 3.0, 4.0],
  },
  Plan {
    stance: :oppose,
    lines: shops,
    senders: 300,
    personal: 0.14,
    repeat: 0.25,
    pushes: [16, 30],
    reach: [2.0, 1.0, 4.0, 0.5, 1.0, 1.5, 2.0],
  },
  Plan {
    stance: :oppose,
    lines: side_streets,
    senders: 110,
    personal: 0.35,
    repeat: 0.1,
    pushes: [20],
    reach: [0.2, 9.0, 1.0, 0.3, 0.2, 0.1, 0.0],
  },
  Plan {
    stance: :support,
    lines: school,
    senders: 340,
    personal: 0.4,
    repeat: 0.03,
    pushes: [3, 33],
    reach: [4.0, 2.5, 1.0, 3.0, 1.0, 0.4, 0.1],
  },
  Plan {
    stance: :support,
    lines: bikes,
    senders: 210,
    personal: 0.3,
    repeat: 0.1,
    pushes: [13, 39],
    reach: [1.5, 0.7, 2.0, 4.0, 1.0, 0.5, 1.3],
  },
  Plan {
    stance: :support,
    lines: parking_reversed,
    senders: 55,
    personal: 0.2,
    repeat: 0.05,
    pushes: [27],
    reach: [3.0, 1.0, 2.0, 3.0, 0.5, 0.2, 0.5],
  },
  Plan {
    stance: :mixed,
    lines: access,
    senders: 95,
    personal: 0.45,
    repeat: 0.02,
    pushes: [22],
    reach: [1.5, 1.0, 1.5, 1.0, 1.5, 1.0, 0.5],
  },
]
