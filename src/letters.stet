// The words of a reminder.
import time
import ../share/boat_days
import ../share/fiji_time { day_text, moment_text }
import ../share/money { dollars }
import ../share/planning
import ./duties { Duty }
import ./shown { ShownChange }

pub const subject = "A wedding change is waiting for you"

pub fn letter_for(name: Str, waiting: [(Duty, ShownChange)], now: Moment, site_url: Href) -> Text {
  var letter: Text = "Bula {name},\n"
  for (duty, change) in waiting {
    link: Href = "{site_url}/changes/{change.id}"
    letter.add("\n{change.request.title}, for {change.couple}\n")
    letter.add("{duty_text(duty, change)}\n{deadline_text(change, fiji_time.date(now))}\n{link}\n")
  }

  letter
}

fn duty_text(duty: Duty, change: ShownChange) -> Text {
  match duty {
    :answer => {
      ask = change.ask else panic("only a payer has to answer")
      asking: Text = "Please approve or decline your share of {dollars(ask.share.total())}."
      warning = planning.after_wedding_text(change.request.need.needed_by, change.wedding_day)
        else return asking
      "{warning}\n{asking}"
    }
    :order if change.terms.berth is not none =>
      "Everyone on its shared charter has agreed, so that's ready to order."
    :order => "Everyone has agreed, so it's ready to order."
    :replan => "A payer has declined, so it needs a new plan."
  }
}

fn deadline_text(change: ShownChange, today: time.Date) -> Text {
  match change.passage {
    some(:by_sailing(sailing)) =>
      "Orders for {sailing.boat} close {moment_text(sailing.deadline(), today)}, Fiji time."
    some(:by_shared_charter(day, whole_fee, part)) => {
      when = if boat_days.has_passed(day, today) { "that was due on" } else { "that arrives on" }
      "It shares a charter {when} {day_text(day, today)}. Its part of the {dollars(whole_fee)} fee is {dollars(part)}."
    }
    some(:no_boat_yet(fee_day)) =>
      "There's no boat yet. A charter fee would start on {day_text(fee_day, today)}."
    else => "No sailing can bring it by {day_text(change.request.need.needed_by, today)}, so it has a charter fee."
  }
}
