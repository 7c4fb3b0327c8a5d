// Makes up a busy day's wire. A quarter of its updates are short alerts, most of the rest have 1 to
// 6 KB, and a few have 20 KB. About every third paragraph has a quotation, half of the updates have
// curly marks, and every fifth has an editor's spans. The words are English, but make no sense.

import random { Rng }
import wirecut { Limit, Span, Style }

pub data Update { text: Text, inseparable: List<Span> }

pub const limits: List<Limit> = [
  :characters(160),
  :bytes(200),
  :characters(280),
  :bytes(400),
  :characters(500),
  :bytes(800),
  :characters(1000),
  :bytes(1500),
  :characters(2000),
  :bytes(3000),
  :characters(4000),
  :bytes(5000),
]

const short_words = list_of("the the the of of to to and a a in in for on that with at by from was")

const long_words = list_of("""
  agency agreement airport allegations announced approved area attack authorities bank bill billion
  border bridge budget building called campaign capital case charges children city closed coast
  committee company council country county court crash crews damage day deal death decision did do
  economy election emergency employees evidence expected families federal fire flooding found funds
  government group health home hospital hours ill injured investigation it jobs judge killed law
  lawmakers leaders left market mass meeting members military million month morning new night no
  office officials out people percent plan police policy power president prices program public
  rain region report residents river road ruling school security service shares state statement
  storm strike support talks tax time town trial troops two union up vote war water week workers
  year years didn't it's nation's city's long-term 40-year-old
  """)

const first_names = list_of("Ann Carlos David Elena Inés James Li Maria Michael Omar Priya Sarah")

const last_names = list_of("""
  Adams Baker Brown Chen Clark Davis Díaz Evans Garcia Harris Hill Johnson Kim Lee Martin Miller
  Moore Nguyen O'Neil Patel Reed Smith Taylor Thomas Walker White Williams Wilson Young Zhang
  """)

const starters = list_of("The The The A He She It But In They Officials Police Residents Prices We")
const titles = list_of("Dr. Mr. Mrs. Ms. Gov. Sen. Rep. Gen. Lt. Sgt. Prof. Rev.")
const months = list_of("Jan. Feb. March April Aug. Sept. Oct. Nov. Dec.")
const days = list_of("Monday Tuesday Wednesday Thursday Friday Saturday Sunday")
const cities = list_of("Austin Boston Denver Fresno London Miami Nairobi Omaha Salem Tokyo")
const states = list_of("Calif. Colo. Fla. Mass. Neb. Ore. Texas Ohio")
const firms = list_of("Inc. Corp. Co. Ltd. Bros.")
const verbs = list_of("said said said said added wrote warned insisted")

fn list_of(words: Str) -> List<Text> { words.words().map(word => Text(word)) }
fn pick(edit rng: Rng, choices: [Text]) -> Text { choices[rng.below(choices.size)] }

// The standard lists, and 200 exceptions.
pub fn house_style() -> Style {
  var rng = random.new(1), exceptions = Set<Text>()
  while exceptions.size < 200 {
    name = pick(edit rng, last_names)
    city = pick(edit rng, cities)
    exceptions.add(match rng.below(5) {
      0 => "{city} {name}!"
      1 => "Go {city}! {name} Live"
      2 => "St. {name} of {city}"
      3 => "{name} {pick(edit rng, firms)} {city}"
      else => "Who Is {name}? The {city} Story"
    })
  }

  Style { exceptions: exceptions.keys() }
}

pub fn updates(count: Size, seed: u64) -> List<Update> {
  var rng = random.new(seed)
  exceptions = house_style().exceptions
  List.filled_by(count, _ => update(edit rng, exceptions))
}

fn update(edit rng: Rng, exceptions: [Text]) -> Update {
  size = match rng.below(100) {
    0..=24 => 100 + rng.below(200)
    25 => 20_000
    else => 1000 + rng.below(4800)
  }

  is_curly = rng.below(2) == 0
  state = if rng.below(2) == 0 { ", {pick(edit rng, states)}" } else { "" }
  var text =
    "{pick(edit rng, cities).upper_ascii()}{state} (AP) {if is_curly { "—" } else { "--" }} "
  text.add("{clause(edit rng, exceptions)}.")
  while text.size < size {
    next = if size < 300 {
      "{clause(edit rng, exceptions)}."
    } else {
      paragraph(edit rng, exceptions)
    }

    text.add("\n\n{next}")
  }

  text = if is_curly {
    text.replace("<", "“").replace(">", "”").replace("^", "‘").replace("'", "’")
  } else {
    text.replace("<", "\"").replace(">", "\"").replace("^", "'")
  }

  span_count = if rng.below(5) == 0 { 1 + rng.below(3) } else { 0 }
  inseparable = List.filled_by(span_count, _ => {
    start = rng.below(text.size)
    Span { start, end: min(start + 50 + rng.below(400), text.size) }
  })

  Update { text, inseparable }
}

// < and > stand for double quotation marks, and ^ for an opening single one.
fn paragraph(edit rng: Rng, exceptions: [Text]) -> Text {
  if rng.below(3) > 0 {
    return List.filled_by(1 + rng.below(3), _ => "{clause(edit rng, exceptions)}.").join(" ")
  }

  first = speech(edit rng)
  second = speech(edit rng)
  speaker = person(edit rng)
  verb = pick(edit rng, verbs)
  match rng.below(20) {
    0..=5 => "<{first},> {speaker} {verb}."
    6..=10 => "<{first},> {speaker} {verb}. <{second}.>"
    11..=13 => "<{first}. {second},> {verb} {speaker}."
    14..=15 => "{speaker} {verb}: <{first}.> {clause(edit rng, exceptions)}."
    16 => "<{first}?> {speaker} asked."
    17 => "<{first}.> {clause(edit rng, exceptions)}."
    18 => "<{first}. {second}.>"
    else => "<{first} ^{pick(edit rng, long_words)}' {word(edit rng)},> {speaker} {verb}."
  }
}

fn speech(edit rng: Rng) -> Text {
  var text = pick(edit rng, starters)
  for _ in 0..3 + rng.below(12) { text.add(" {word(edit rng)}") }
  text.add(" {pick(edit rng, long_words)}")
  text
}

fn clause(edit rng: Rng, exceptions: [Text]) -> Text {
  var text = if rng.below(6) == 0 { person(edit rng) } else { pick(edit rng, starters) }
  for _ in 0..7 + rng.below(22) {
    text.add(if rng.below(20) == 0 { ", " } else { " " })
    text.add(if rng.below(16) == 0 { detail(edit rng, exceptions) } else { word(edit rng) })
  }

  last = match rng.below(16) {
    0 => pick(edit rng, days)
    1 => pick(edit rng, cities)
    2 => "{1 + rng.below(2030)}"
    3 => "{pick(edit rng, last_names)} said"
    4 => "{pick(edit rng, months)} {1 + rng.below(28)}"
    else => pick(edit rng, long_words)
  }

  "{text} {last}"
}

fn word(edit rng: Rng) -> Text {
  if rng.below(5) < 2 { pick(edit rng, short_words) } else { pick(edit rng, long_words) }
}

fn person(edit rng: Rng) -> Text {
  last = pick(edit rng, last_names)
  match rng.below(8) {
    0..=1 => "{pick(edit rng, titles)} {pick(edit rng, first_names)} {last}"
    2 => "{pick(edit rng, titles)} {last}"
    3 => "{pick(edit rng, first_names)} {Char(u8(65 + rng.below(26)))}. {last}"
    4 => "{pick(edit rng, first_names)} {last}"
    else => last
  }
}

fn detail(edit rng: Rng, exceptions: [Text]) -> Text {
  match rng.below(24) {
    0..=5 => person(edit rng)
    6..=7 => "U.S."
    8 => "U.S. {pick(edit rng, ["Army", "Senate", "Treasury"])}"
    9..=10 => "${1 + rng.below(99)}.{rng.below(10)} million"
    11 => "{rng.below(20)}.{rng.below(10)}%"
    12..=13 => "{1 + rng.below(900)},000"
    14..=15 => "{pick(edit rng, months)} {1 + rng.below(28)}"
    16 => "{1 + rng.below(12)}:30 p.m. {pick(edit rng, days)}"
    17 => "{pick(edit rng, cities)}, {pick(edit rng, states)},"
    18 => "{pick(edit rng, last_names)} {pick(edit rng, firms)}"
    19 => if rng.below(2) == 0 { pick(edit rng, exceptions) } else { "workers'" }
    else => pick(edit rng, days)
  }
}
