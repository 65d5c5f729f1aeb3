// The best supper in each clearing, which the browser keeps.
import json { Json }
import storage
import ./clearing { Clearing }

data Records { best: Map<Text, Size> = Map() }
Records is Json

live saved = storage.slot("records", Records {})

pub fn best_in(place: Clearing) -> Size? { @saved.value.best.get(place.name) }

pub fn note(place: Clearing, supper: Size) {
  @saved.change(it => it.best[place.name] = max(supper, it.best.get(place.name) else 0))
}
