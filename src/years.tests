// A date that's outside the current year in Fiji is shown with its year.
import test_tabs { css }
import server/scenarios
import ../share/fiji_time { day_of }
import ./main { play }
import ./resort { Resort, evenly, open_resort }

with scenarios, test_tabs

fn Resort.enter_for(self, needed_by: Str) -> Text {
  var request = evenly("Kava", 70, [@sue])
  request.need.needed_by = day_of(needed_by)
  @enter(request)
}

test "a change that's needed next year shows that year, and one for this year doesn't" {
  play(() => {
    resort = open_resort()
    (needed_by, text) = each(("2028-03-18", "Sat 18 Mar 2028"), ("2027-03-19", "Fri 19 Mar"))
    tab = resort.sue.client.open_tab("/changes/{resort.enter_for(needed_by)}")
    expect tab.texts(css(".voyage strong")) == ["Tue 2 Mar, 12:00 pm", "Thu 18 Mar", text]
    tab.click("Ana & Tom")
    expect tab.texts(css(".changes td:nth-child(5)")) == [text]
  })
}
