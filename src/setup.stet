// What the members enter: their belt, their materials and themselves.
//
// The ranges are far beyond any belt that's sorted by hand. They catch a wrong unit, and keep the
// arithmetic in range.
import json { Json }
import scan
import unicode

pub const example: Str = embed "example.json"

// Every item of a shift is held in memory. This many would keep over a hundred sorters busy.
const max_items_per_minute = 5000

pub type Reais = Decimal(2)
pub type Tenths = Decimal(1)
pub type Price = Reais where 0 <= it <= 10_000  // for a kilogram
pub type Percent = Decimal(2) where 0 <= it <= 100
pub type Speed = Tenths where 0.1 <= it <= 200    // in meters a minute
pub type Pace = Int where 1 <= it <= 1000         // in picks a minute
pub type HandTime = Tenths where 0.1 <= it <= 60  // in seconds
pub type Minutes = Int where 1 <= it <= 1440
pub type Span = Int where 1 <= it <= 500        // in centimeters
pub type Length = Int where 1 <= it <= 100_000  // in centimeters
pub type Weight = Int where 1 <= it <= 1_000_000
pub type BinCount = Int where it >= 1
pub type Name = Text where is_name(it), "can't be blank or have control characters"

pub data Setup {
  shift_minutes: Minutes,
  picks_per_minute: Pace,
  seconds_per_pick: HandTime = 1,  // how quick a hand can be, comfortable or not
  mistake_percent: Percent = 2,    // of the items, at 10 meters a minute
  income_for_evenness_percent: Percent = 2,
  income_for_habit_percent: Percent = 5,  // the most that --keep may cost
  belt: Layout,
  materials: List<Material>,
  sorters: List<Sorter>,
  assignments: List<Roster> = [],
}

pub data Layout {
  length_cm: Length,
  width_cm: Span,
  feed_kg_per_hour: Weight,
  speeds: List<Speed>,
  stations: List<Station>,
}

pub type Side = left | right
pub data Station { at_cm: Length, side: Side, bins: BinCount = 3 }

pub data Material {
  name: Name,
  percent: Percent,  // of the mix, by weight
  item_grams: Weight,
  item_cm: Span,
  bale: Terms? = none,  // none if nobody buys it
}

// What the buyer pays for a kilogram, and how much of a bale's weight may be something else.
pub data Terms { kg: Weight, price: Price, limit_percent: Percent, lower_price: Price }
  where lower_price <= price, "lower_price can't be above price"

pub data Sorter {
  name: Name,
  reach_cm: Span,
  picks_per_minute: Pace? = none,
  accepts_rhythm: Bool = false,
}

// An assignment as the members write it, by names. Stations are numbered from 1.
pub data Roster { name: Name, posts: List<RosterLine> }
pub data RosterLine { station: Int, sorter: Name, picks: List<Name>, rhythm: Int? = none }

Setup is Json
RosterLine is Json
Layout is Json { speeds as "meters_per_minute" }

// A mistake in what the members entered, in words for them.
pub data Invalid { message: Text }

pub fn parse(source: Str) -> Setup {
  setup = json.decode_strict<Setup>(source) catch e {
    fail Invalid { message: with_line(e, source) }
  }

  setup.check_materials()
  setup.check_belt()
  setup.check_sorters()
  check_names("assignments", setup.assignments.map(roster => roster.name))
  setup
}

// Only some of the JSON reader's messages give the line themselves.
fn with_line(error: json.Error, source: Str) -> Text {
  message = "{error}"
  offset = error.offset else return message
  line = "line {scan.position(source, offset).line}"
  if message.contains(line) { message } else { "{line}: {message}" }
}

// A member may choose a gentler pace than the one that everyone agreed on.
pub fn Setup.pace_of(self, sorter: Size) -> Pace {
  @sorters[sorter].picks_per_minute else @picks_per_minute
}

// The rhythm that compare gives a sorter at first is their own pace, or none if they don't accept
// one.
pub fn Setup.default_rhythm(self, sorter: Size) -> Pace? {
  if @sorters[sorter].accepts_rhythm { @pace_of(sorter) } else { none }
}

// A willing sorter is one who accepts a rhythm. Returns their positions.
pub fn Setup.willing_sorters(self) -> List<Size> {
  List
    .filled_by(@sorters.size, index => Size(index))
    .filter(index => @sorters[index].accepts_rhythm)
}

pub spec fn Setup.is_all_willing(self) -> Bool {
  every sorter in @sorters { sorter.accepts_rhythm }
}

// Returns the positions of the materials that come down the belt. One may be listed at 0%.
pub fn Setup.mix(self) -> List<Size> {
  List
    .filled_by(@materials.size, index => Size(index))
    .filter(index => @materials[index].percent > 0)
}

pub spec fn Material.is_saleable(self) -> Bool { @percent > 0 and @bale is not none }

// Returns the positions of those in the mix that somebody buys.
pub fn Setup.saleable(self) -> List<Size> {
  claim result.size == @materials.count(material => material.is_saleable())
  claim every index, material in @materials { result.has(index) == material.is_saleable() }

  @mix().filter(index => @materials[index].bale is not none)
}

pub fn Setup.items_per_minute(self, material: Material) -> F64 {
  grams_per_minute = F64(@belt.feed_kg_per_hour) * 1000.0 / 60.0
  share = F64(material.percent.units) / 10_000.0
  grams_per_minute * share / F64(material.item_grams)
}

fn Setup.check_materials(self) {
  check_names("materials", @materials.map(material => material.name))
  total = @materials.sum(material => material.percent)
  if total != 100 {
    fail Invalid { message: "the materials add up to {total}%, and not to 100%" }
  }

  if @saleable().is_empty() {
    fail Invalid { message: "no material in the mix has a bale, so there's nothing to sell" }
  }

  if @materials.sum(material => @items_per_minute(material)).round() > F64(max_items_per_minute) {
    fail Invalid {
      message: "that's over {max_items_per_minute} items a minute: check feed_kg_per_hour and item_grams",
    }
  }
}

fn Setup.check_belt(self) {
  if @belt.speeds.is_empty() {
    fail Invalid { message: "the belt needs at least one speed" }
  }

  for index, speed in @belt.speeds {
    if @belt.speeds[..index].has(speed) {
      fail Invalid { message: "the speed {speed} is listed twice" }
    }
  }

  if @belt.stations.find_where(station => station.at_cm > @belt.length_cm) is some(index) {
    fail Invalid { message: "station {index + 1} is past the end of the belt" }
  }
}

fn Setup.check_sorters(self) {
  if @sorters.is_empty() { fail Invalid { message: "there are no sorters" } }
  if @sorters.size > @belt.stations.size {
    fail Invalid { message: "there are more sorters than stations" }
  }

  check_names("sorters", @sorters.map(sorter => sorter.name))
  for index, sorter in @sorters {
    if @pace_of(index) > @picks_per_minute {
      fail Invalid { message: "{sorter.name}'s pace is above the agreed {@picks_per_minute}" }
    }
  }
}

fn check_names(what: Str, names: [Name]) {
  var seen = Set<Text>()
  for name in names {
    if not seen.add(unicode.name_key(name)) {
      fail Invalid { message: "two {what} are named {name}" }
    }
  }
}

fn is_name(text: Str) -> Bool {
  not text.is_blank() and not text.chars.any(char => char.is_unsafe_to_print())
}
