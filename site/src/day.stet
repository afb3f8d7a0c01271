// Each day has three dunes, and the same ones for everybody.
import time { Date }
import ./words { WordList }

// `depth` is how many drops it takes to uncover the buried word, by the way that it was buried.
pub table Stage | title: Str | depth: Int {
  dawn          | "Dawn"     | 1
  noon          | "Noon"     | 2
  dusk          | "Dusk"     | 3
}

pub fn Stage.next(self) -> Stage? { Stage.all.get(Int(self) + 1) }

pub const first_day = Date { year: 2027, month: 1, day: 1 }

// The first day is number 1.
pub fn number_of(day: Date) -> Int { day.day_number() - first_day.day_number() + 1 }

const first_day_of_longer_list = Date { year: 2027, month: 4, day: 1 }

// `day` is the dune's own date, and not the day on which it's played.
pub fn word_list_of(day: Date) -> WordList {
  claim (result == :original) == (day.year < 2027 or (day.year == 2027 and day.month < 4))

  if day < first_day_of_longer_list { :original } else { :longer }
}

// There's a prime number of these, so that a word comes back at another time of day.
pub const buried_words: List<Text> = [
  "OASIS", "CAMEL", "DUNES", "AMBER", "NOMAD", "DRIFT", "SANDY", "COBRA", "STORM", "PALMS", "RIDGE",
  "GECKO", "DATES", "SLOPE", "VIPER", "STARS", "AGAVE", "CREST", "GRAIN", "RAVEN", "TRAIL", "STONE",
  "YUCCA", "EMBER", "WATER", "RELIC", "GUSTS", "FLINT", "SHADE", "TOPAZ", "EAGLE", "RUINS", "COMET",
  "BLAZE", "THORN", "SPICE", "ADOBE", "CACTI", "WINDS", "GEODE", "SNAKE", "CLIFF", "TENTS", "OCHRE",
  "DRONE", "SOLAR", "HYENA", "BASIN", "JEWEL", "NIGHT", "MESAS", "SCRUB", "AGATE", "FOXES", "WELLS",
  "GLARE", "CAIRN", "TRACK", "LUNAR", "BUTTE", "SWIRL", "CHANT", "TOMBS", "GULCH", "SHALE", "TORCH",
  "HAWKS", "OLIVE", "BONES", "QUEST", "MYRRH", "FLASK", "GLINT",
]

// Counts every dune there has been, so that no two have the same seed.
pub fn serial_of(day: Date, stage: Stage) -> Int {
  (number_of(day) - 1) * Stage.all.size + Int(stage)
}

pub fn buried_word(day: Date, stage: Stage) -> Text {
  buried_words[serial_of(day, stage).floor_mod(buried_words.size)]
}
