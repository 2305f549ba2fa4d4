// A made-up survey, coded as far as the moment when a new theme sends its reader back.
import ./answer { Span, Tag }
import ./importing/choices { Columns }
import ./importing/intake { intake_of_sheet }
import ./importing/sheet { read_sheet }
import ./study { Study, Wording }

const survey: Str = embed "sample.csv"
const columns = Columns { respondent: 0, ticks: [:unused, :compared, :coded, :coded] }
const read_so_far = 18

table Topic   | title: Str            | note: Str {
  reliability | "Reliability"         | "Buses that are late, bunched or cancelled."
  fares       | "Fares"               | "What a ticket costs, and how it's paid for."
  hours       | "Hours of service"    | "Early mornings, evenings and weekends."
  drivers     | "Drivers"             | "How drivers treat people, good or bad."
  information | "Live information"    | "The app, the screens and news of changes."
  stops       | "Waiting at the stop" | "Shelter, seating and comfort before the ride."
}

const passages: List<(Int, Topic, Text)> = [
  (0, :reliability, "If it turned up when the timetable says."),
  (1, :fares, "For the four of us it's cheaper to drive in and pay for parking."),
  (2, :hours, "I can get to my shift but not back from it"),
  (3, :reliability, "It's always late"),
  (4, :reliability, "Two were cancelled on the day of my exam."),
  (5, :fares, "Let me tap a card. I never have the right change"),
  (5, :drivers, "the driver sighs at me like I'm a child"),
  (6, :drivers, "The drivers on the 12 know my name and wait until I've sat down."),
  (7, :hours, "Any service at all on a Sunday."),
  (8, :information, "The app says “due” and then the bus just vanishes from the screen."),
  (9, :fares, "The price of a weekly ticket has gone up twice since spring"),
  (10, :reliability, "Three come at once and then nothing for forty minutes."),
  (11, :hours, "I'd use it for nights out if it ran past ten."),
  (13, :information, "Tell us when one is cancelled! I don't mind walking, I mind not knowing."),
  (13, :reliability, "one is cancelled"),
  (15, :drivers, "A driver shut the doors on my son"),
  (16, :fares, "Child fares should run to 18"),
  (17, :stops, "My stop is a pole in a hedge: no shelter, no bench, nothing to keep the rain off."),
]

pub fn sample() -> Study {
  sheet = read_sheet(survey) catch _ { panic("the sample is a well-formed table") }
  var study = Study("Town bus survey")
  study.add(intake_of_sheet(sheet, columns, study).batch)
  for at in 0..read_so_far {
    for (place, topic, passage) in passages {
      if place == at { tag_passage(edit study, at, topic, passage) }
    }

    study.finish(at)
  }

  for id, theme in copy study.themes {
    if theme.wording.name == Topic.stops.title { continue }
    for at in 0..read_so_far { study.rule_out(at, id) }
  }

  study
}

// A theme is invented at its first passage, as a reader would do it.
fn tag_passage(edit study: Study, at: Int, topic: Topic, passage: Str) {
  theme = study.theme_named(topic.title)
    else study.add_theme(Wording { name: topic.title, note: topic.note })
  start = study.answers[at].text.find_bytes(passage) else panic("the passage is in its answer")
  study.tag(at, Tag { theme, span: Span { start, end: start + passage.size } })
}
