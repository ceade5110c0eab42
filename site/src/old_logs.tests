// Logs as earlier versions saved them, with the answers that those versions gave.
import test_tabs { css, open_tab }
import ./pages { answers, figures }
import ./rules/stage { Stage }

with test_tabs

// It has no added panels, and no earlier work days. The shader works on Saturdays.
const undated_work_days = `{"series":{"title":"Test","first_number":41,"usual_panels":50,`
  + `"line_art_days":7,"schedule":{"first_release":20882,"lead_days":1,"notice_weeks":2,`
  + `"breaks":[3]},"team":{"colorists":{"flats":{"name":"","guess":20,"work_days":[1,2,3,4,5]},`
  + `"shading":{"name":"","guess":8,"work_days":[1,2,3,4,5,6]},`
  + `"effects":{"name":"","guess":20,"work_days":[1,2,3,4,5]}},`
  + `"time_off":[{"stage":"flats","from":20879,"through":20880}]}},"journal":[`
  + `{"day":20868,"event":{"line_art":[0,{"panels":50,"flats":50,"shading":50,"effects":50}]}},`
  + `{"day":20868,"event":{"line_art":[1,{"panels":50,"flats":50,"shading":50,"effects":50}]}},`
  + `{"day":20868,"event":{"line_art":[2,{"panels":90,"flats":60,"shading":0,"effects":0}]}},`
  + `{"day":20869,"event":{"finished":[2,"shading",3]}},`
  + `{"day":20871,"event":{"finished":[2,"shading",12]}},`
  + `{"day":20872,"event":{"none_finished":"effects"}},`
  + `{"day":20873,"event":{"held_up":"flats"}},`
  + `{"day":20874,"event":{"sent_back":[2,{"count":4,"redo":"flats","reached":"shading"},""]}},`
  + `{"day":20876,"event":{"finished":[2,"shading",2]}}],"is_example":false}`

test "a log from before work days had dates opens, and its work days cover all of its past" {
  tab = open_tab("/")
  tab.store(:unsent, "buffer-log", undated_work_days)
  tab.reload()
  expect answers(tab) == ["2 episodes", "Fri, May 14", "Week of May 14"]

  // Both Saturdays are full days, so the shader goes from 8 to 7, 8 and 6.8.
  expect Stage.all.map(stage => figures(tab, stage))
    == [["20.0", "34", "2%"], ["6.8", "43", "2%"], ["20.0", "13", "0%"]]
  expect tab.texts(css("#episode-43 .progress")) == ["Expected Mar 15, 3 days to spare"]
}

// It has no bookings, and its entries don't say who made them. The shader has logged tonight.
const before_helpers = `{"series":{"title":"Test","first_number":41,"usual_panels":50,`
  + `"line_art_days":7,"schedule":{"first_release":20882,"lead_days":1,"notice_weeks":2,`
  + `"breaks":[]},"team":{"colorists":{`
  + `"flats":{"name":"","guess":20,"work_days":[1,2,3,4,5],"former":[]},`
  + `"shading":{"name":"","guess":8,"work_days":[1,2,3,4,5,6],`
  + `"former":[{"changed_on":20875,"work_days":[1,2,3,4,5]}]},`
  + `"effects":{"name":"","guess":20,"work_days":[1,2,3,4,5],"former":[]}},`
  + `"time_off":[]}},"journal":[`
  + `{"day":20868,"event":{"line_art":[0,{"panels":50,"flats":50,"shading":50,"effects":50}]}},`
  + `{"day":20868,"event":{"line_art":[1,{"panels":50,"flats":50,"shading":50,"effects":50}]}},`
  + `{"day":20868,"event":{"line_art":[2,{"panels":60,"flats":40,"shading":0,"effects":0}]}},`
  + `{"day":20869,"event":{"finished":[2,"shading",3]}},`
  + `{"day":20874,"event":{"panels_added":[2,9]}},`
  + `{"day":20876,"event":{"finished":[2,"shading",5]}},`
  + `{"day":20876,"event":{"sent_back":[2,{"count":4,"redo":"shading","reached":"shading"},""]}},`
  + `{"day":20878,"event":{"finished":[2,"shading",12]}},`
  + `{"day":20878,"event":{"held_up":"flats"}}],"is_example":false}`

test "a log from before helpers opens, and all of its counts are the colorists'" {
  tab = open_tab("/")
  tab.store(:unsent, "buffer-log", before_helpers)
  tab.reload()
  expect answers(tab) == ["2 episodes", "None in sight", "None needed"]
  expect Stage.all.map(stage => figures(tab, stage))
    == [["20.0", "29", "0%"], ["8.3", "24", "2%"], ["20.0", "16", "0%"]]
  expect tab.texts(css("#episode-43 .progress")) == ["Expected Mar 10, 8 days to spare"]
  expect tab.texts(css("#behind li span"))
    == Stage.all.map(stage => "{stage.label}: Mon, Feb 22 and 4 more")
}
