// Saved tours for the page tests. They're written without the Tour's own code, so they hold it to
// the text that browsers already have, and they can be damaged.
import json

// As it stands, town 1 is about to start, and she throws 5 1.
pub data SavedTour {
  town: Text = "little_fumbling",
  chances: Int = 3,
  earlier: List<List<Int>> = [],
  throws: List<Int> = [5, 1],
  objects: Int = 3,
  offerings: List<Text> = ["shoe", "turnip", "teapot"],
  answer: List<Int> = [3, 3, 3],
  progress: Text = "ready",
}

pub fn SavedTour.text(self) -> Text {
  json.fill(
    `{"town":?,"chances":?,"earlier":?,"pattern":{"throws":?,"objects":?},"offerings":?,"answer":?,"progress":?}`,
    @town,
    @chances,
    @earlier,
    @throws,
    @objects,
    @offerings,
    @answer,
    @progress,
  )
}

expect SavedTour {}.text()
  == `{"town":"little_fumbling","chances":3,"earlier":[],"pattern":{"throws":[5,1],"objects":3},"offerings":["shoe","turnip","teapot"],"answer":[3,3,3],"progress":"ready"}`

// Town 12 is about to start, with two chances and a loop of seven.
pub const last_town = SavedTour {
  town: "great_ovation",
  chances: 2,
  earlier: List.filled(11, [4, 2]),
  throws: [7, 7, 7, 7, 7, 0, 0],
  objects: 5,
  offerings: ["shoe", "teeth", "clock", "duck", "umbrella"],
  answer: [5, 5, 5],
}
