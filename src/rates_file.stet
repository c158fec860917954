// The file that keeps the rooms' measurements from one run to the next, in JSON.
import json { Json }
import ./building { Rate }
import ./history { History }

data SavedRoom { stated: Rate, measurements: List<Rate> }
data SavedRates { learned: Map<Text, SavedRoom> }

SavedRates is Json { is_saved = true }

pub fn encode(histories: Map<Text, History>) -> Text {
  var learned = Map<Text, SavedRoom>()
  for name, own in histories {
    learned[name] = SavedRoom { stated: own.stated, measurements: own.measurements }
  }

  json.pretty(json.encode(SavedRates { learned })) + "\n"
}

// The file may have been edited, so its measurements go by the same rules as new ones.
pub fn parse(source: [u8]) -> Map<Text, History> {
  var histories = Map<Text, History>()
  for name, room in json.decode_saved<SavedRates>(source).learned {
    var own = History(room.stated)
    for value in room.measurements { own.record(value) }
    histories[name] = own
  }

  histories
}
