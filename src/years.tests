// A date that's outside the current year in Fiji is shown with its year.
import test_tabs { css }
import server/scenarios
import server/scenarios { checkpoint, kill, start, wait }
import ../share/boats { Sailing, sailing }
import ../share/fiji_time { day_of }
import ./account { signed_in }
import ./main { play }
import ./reminders { last_mail }
import ./resort { Resort, evenly, open_resort }
import ./sailings

with scenarios, test_tabs

test "a change that's needed next year shows that year, and one for this year doesn't" {
  play(() => {
    resort = open_resort()
    (needed_by, text) = each(("2028-03-18", "Sat 18 Mar 2028"), ("2027-03-19", "Fri 19 Mar"))
    id = resort.enter(evenly("Kava", 70, [resort.sue], needed_by: day_of(needed_by)))
    tab = resort.sue.client.open_tab("/changes/{id}")
    expect tab.texts(css(".voyage strong")) == ["Tue 2 Mar, 12:00 pm", "Thu 18 Mar", text]
    tab.click("Ana & Tom")
    expect tab.texts(css(".changes td:nth-child(5)")) == [text]
  })
}

// Lists the four characters where a year belongs, for each mention of one of these months.
fn years_after(months: [Str], text: Str) -> List<Text> {
  months.flat_map(month => {
    pieces = text.split_text(" {month}").list()
    pieces[1..].map(rest => Text(rest.trim().first_bytes(4)))
  })
}

// Every date in January or February is in 2028, and every one in March or December is in 2027.
test "on every screen and in every mail, each date of another year has its year" {
  set_time_limit(5m)
  play(() => {
    resort = open_resort()
    for (arrives, closes) in [("2028-01-10", "2028-01-05"), ("2028-01-20", "2027-12-20")] {
      _ = resort.manager.send(Server.sailings.add(Sailing {
        ..sailing("Flyer", 1, 1),
        arrives_on: day_of(arrives),
        closes_on: day_of(closes),
      }))
    }

    // By the year's end, one is on a sailing, one has missed its boat and one has none yet.
    spans = [
      ("2028-01-08", "2028-01-12"), ("2028-01-18", "2028-01-22"), ("2028-02-20", "2028-02-25"),
    ]
    ids = spans.map(
      ((from, to)) => resort.enter(
        evenly("Kava", 70, [resort.sue], needed_by: day_of(to), not_before: day_of(from))
      )
    )
    kill()
    (days, months, year) =
      each<(Int, List<Str>, Str)>((305, ["Jan", "Feb"], "2028"), (306, ["Mar", "Dec"], "2027"))
    wait(24h * days)
    since = checkpoint()
    start([])
    wait(6m)

    var texts: List<Text> = [last_mail("sue", since)]
    wedding: Text = "/weddings/{resort.wedding_id}"
    var paths: List<Text> = ["/", "/weddings", wedding, "/sailings", "/sailings?period=past"]
    for id in ids {
      paths.extend(["/changes/{id}", "{wedding}/edit-change/{id}"])
    }

    tab = signed_in("admin").open_tab("/")
    for path in paths {
      tab.visit(path)
      texts.push(tab.screen())
    }

    years = texts.flat_map(text => years_after(months, text))
    expect years.size >= 8 and years == List.filled(years.size, Text(year))
  })
}

test "a screen that's left open follows Fiji into the new year" {
  play(() => {
    resort = open_resort()
    id = resort.enter(evenly("Kava", 70, [resort.sue], needed_by: day_of("2028-01-12")))
    kill()
    wait(24h * 305 + 2h + 55m)
    start([])
    tab = signed_in("sue").open_tab("/changes/{id}")
    expect tab.is_visible("Wed 12 Jan 2028") and tab.is_visible("Mon 1 Mar, 9:00 pm")
    wait(7m)
    expect tab.is_visible("Wed 12 Jan") and tab.is_visible("Mon 1 Mar 2027, 9:00 pm")
  })
}
