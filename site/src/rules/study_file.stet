// A study as it's saved to a file, where she may edit it by hand.
import json
import ./study { Study }
import ./typed_runs { Mistake }

pub fn write_study(study: Study) -> Text { json.encode(study) }

pub fn read_study(text: Str) -> Study {
  json.try_decode<Study>(text)
    else fail Mistake { message: "That file isn't a study that this page saved." }
}
