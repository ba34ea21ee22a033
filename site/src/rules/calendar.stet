// The three years of a game. Each turn is one season.
import ./patterns { Pattern }

pub const turn_count = 12

// How many of the coming seasons the player can read about.
pub const seasons_foreseen = 4

pub type Turn = Int where 0 <= it < turn_count

// `sun` is how much a garment fades when it's worn for the season.
pub table Season | label: Str | sun: u8 | for_adult: Pattern | for_child: Pattern {
  winter         | "Winter"   | 14      | :cloak             | :child_cloak
  spring         | "Spring"   | 18      | :vest              | :child_vest
  summer         | "Summer"   | 30      | :cap               | :child_cap
  autumn         | "Autumn"   | 14      | :shawl             | :child_shawl
}

// `cold` is the least warmth that anyone will rent. `renters` come for the season's garment, and
// `menders` to buy a patch.
pub data Forecast { title: Text, cold: Int, renters: Size, menders: Size }

const almanac = [
  Forecast { title: "First frost", cold: 6, renters: 4, menders: 0 },
  Forecast { title: "Lambing time", cold: 3, renters: 5, menders: 0 },
  Forecast { title: "Haymaking", cold: 1, renters: 6, menders: 0 },
  Forecast { title: "The mending fair", cold: 4, renters: 3, menders: 3 },
  Forecast { title: "The long freeze", cold: 8, renters: 4, menders: 1 },
  Forecast { title: "A late thaw", cold: 4, renters: 5, menders: 1 },
  Forecast { title: "The miller's wedding", cold: 1, renters: 6, menders: 0 },
  Forecast { title: "Gales and apples", cold: 5, renters: 4, menders: 2 },
  Forecast { title: "Soft snow", cold: 7, renters: 5, menders: 1 },
  Forecast { title: "Maypole days", cold: 3, renters: 6, menders: 0 },
  Forecast { title: "Cool rains", cold: 2, renters: 6, menders: 0 },
  Forecast { title: "The last harvest", cold: 4, renters: 2, menders: 4 },
]

pub fn forecast(turn: Turn) -> read Forecast { almanac[turn] }

pub fn season_of(turn: Turn) -> Season { Season.all[turn % 4] }

pub fn date_of(turn: Turn) -> Text { "{season_of(turn).label}, year {turn / 4 + 1}" }

expect date_of(0) == "Winter, year 1" and date_of(7) == "Autumn, year 2"

// The claims about warmth take each season's cold from `forecast`, and can't check it.
expect List.filled_by(turn_count, turn => forecast(turn).cold)
  == [6, 3, 1, 4, 8, 4, 1, 5, 7, 3, 2, 4]

// No season is too cold for a new garment of the kind that's asked for.
claim every turn: Turn {
  season = season_of(turn)
  min(season.for_adult.warmth, season.for_child.warmth) >= forecast(turn).cold
}

// The game opens in winter, and summer fades cloth about twice as fast.
claim every turn: Turn { season_of(turn).sun == [14, 18, 30, 14][turn % 4] }
