// The most stars that each mosaic has earned, which the browser keeps.
import json { Json }
import storage
import ./content/series { Mosaic }
import ./rules/game { Stars }

data Record { stars: Map<Text, Stars> = Map() }
Record is Json

live saved = storage.slot("record", Record {})

pub fn best(mosaic: Mosaic) -> Stars { @saved.value.stars.get(mosaic.name) else 0 }

// A finished mosaic has at least two stars.
pub fn first_unfinished() -> Mosaic? { Mosaic.all.first_where(mosaic => best(mosaic) < 2) }

pub fn note(mosaic: Mosaic, stars: Stars) {
  @saved.change(it => it.stars[mosaic.name] = max(stars, it.stars.get(mosaic.name) else 0))
}
