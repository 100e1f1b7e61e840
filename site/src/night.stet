// The five nights, and the row of footholds that each one lays out.
import ./tremor { Region }

// Footholds come in small groups whose tremors cancel each other if the steps are evenly spaced.
// `beats` is how many of those spaces fit in one wobble.
pub table Figure | size: Int | beats: Int {
  pair           | 2         | 2
  trio           | 3         | 3
  button         | 3         | 2
}

pub type Way = out | back

// `night` is the one whose route it's on, and `place` counts from 0 within its figure.
pub data Foothold { night: Night, region: Region, way: Way, figure: Figure, place: Int }

// `load` is the weight of a step with the loot, as a percentage of one without it. A swift thief
// takes her last step within `par` milliseconds of her first.
pub table Night | title: Str         | load: Int | par: Int {
  spoon         | "The Silver Spoon" | 120       | 19_000
  egg           | "The Golden Egg"   | 125       | 20_000
  purse         | "The Fat Purse"    | 130       | 25_000
  harp          | "The Singing Harp" | 135       | 23_000
  moon          | "The Bottled Moon" | 140       | 27_000
}

pub fn Night.number(self) -> Int { Int(self) + 1 }

pub fn Night.next(self) -> Night? { Night.all.get(@number()) }

// On the last night the thief has only the ripples and the sound to go by.
pub fn Night.has_dial(self) -> Bool { self != :moon }

table figures(night: Night, region: Region) -> List<Figure> {
  :spoon | :belly      => [:pair, :pair]
  :spoon | :ribs       => [:pair, :pair]
  :spoon | :collarbone => [:pair]
  :egg   | :belly      => [:pair, :trio]
  :egg   | :ribs       => [:trio, :pair]
  :egg   | :collarbone => [:pair]
  :purse | :belly      => [:pair, :button]
  :purse | :ribs       => [:button, :pair]
  :purse | :collarbone => [:pair, :pair]
  :harp  | :belly      => [:trio, :button]
  :harp  | :ribs       => [:button, :trio]
  :harp  | :collarbone => [:trio]
  :moon  | :belly      => [:pair, :pair, :pair]
  :moon  | :ribs       => [:pair, :trio]
  :moon  | :collarbone => [:pair, :pair]
}

// Every foothold of the night in order: up to the loot at his throat, and then down again.
pub fn Night.route(self) -> List<Foothold> {
  claim not result.is_empty()
  claim every foothold in result { foothold.night == self }

  var route = List<Foothold>()
  for region in Region.all {
    for figure in figures(self, region) { route.append(lay(self, figure, region, :out)) }
  }

  for region in Region.all.reversed() {
    for figure in figures(self, region).reversed() {
      route.append(lay(self, figure, region, :back))
    }
  }

  route
}

fn lay(night: Night, figure: Figure, region: Region, way: Way) -> List<Foothold> {
  List.filled_by(figure.size, place => Foothold { night, region, way, figure, place })
}

// One night's footholds, there and back, within a route that may have several nights'. `start` is
// how many steps come before it.
pub data Trip { night: Night, start: Int, size: Int }

// Whether the route takes its nights in order, and never comes back to one that it has left.
pub spec fn takes_nights_in_order(route: [Foothold]) -> Bool {
  every step in 1..route.size { Int(route[step - 1].night) <= Int(route[step].night) }
}

// The trip that this step of the route belongs to. It's found by counting each night's footholds.
pub fn Trip.new(route: [Foothold], step: Int) -> Trip {
  proved require takes_nights_in_order(route)

  night = route[step].night
  Trip {
    night,
    start: route.count(foothold => Int(foothold.night) < Int(night)),
    size: route.count(foothold => foothold.night == night),
  }
}

// How many steps she has taken when she gets its treasure, which is at the end of the way out.
pub fn Trip.treasure_step(self) -> Int { @start + @size / 2 }

pub fn Trip.end(self) -> Int { @start + @size }

// The button is the middle foothold of its figure.
pub fn Foothold.is_button(self) -> Bool { @figure == :button and @place == 1 }

pub const plain_force = 1000
