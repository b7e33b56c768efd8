// How a change's status and its way to the island are drawn.
import icons { Icon }
import time
import widgets/relative_time { RelativeTime }
import ../../share/money { dollars }
import ../../share/planning { Need }
import ../../src/absentees { Absence, Absentee }
import ../../src/change { Status }
import ../../src/shown { Passage, ShownShare, ShownStanding }
import ./dates { day_text, moment_text }

pub table status_label(status: Status) -> Str {
  :ready            => "Ready to order"
  :declined         => "Declined"
  :overdue          => "Day has passed"
  :waiting          => "Awaiting approval"
  :awaiting_sailing => "Waiting for a sailing"
  :awaiting_others  => "Waiting for others"
  :awaiting_new_day => "Boat's day has passed"
  :ordered          => "Ordered"
  :withdrawn        => "Withdrawn"
}

table status_tone(status: Status) -> Literal {
  :ready                                     => "primary"
  :declined or :overdue or :awaiting_new_day => "danger"
  :waiting or :awaiting_sailing or :awaiting_others => "warning"
  :ordered                                   => "success"
  :withdrawn                                 => ""
}

table standing_label(standing: ShownStanding) -> Str {
  :unanswered      => "No answer yet"
  :asked_again     => "Asked again"
  :too_late_to_ask => "Too late to ask"
  :agreed          => "Approved"
  :declined        => "Declined"
}

table standing_tone(standing: ShownStanding) -> Literal {
  :unanswered or :too_late_to_ask => ""
  :asked_again                    => "warning"
  :agreed                         => "success"
  :declined                       => "danger"
}

pub view StatusBadge(status: Status) {
  <span class="badge change-status {status_tone(status)}">{status_label(status)}</span>
}

pub view StandingBadge(standing: ShownStanding) {
  <span class="status {standing_tone(standing)}">{standing_label(standing)}</span>
}

table absence_text(absence: Absence) -> Str {
  :disabled     => "is disabled"
  :not_accepted => "hasn't accepted their invitation"
}

// Flags each payer whose approval is missing, and who can't sign in to give it.
pub view AbsentPayers(shares: [ShownShare], absentees: [Absentee]) {
  for shown in shares if shown.standing is not :agreed {
    absentee = absentees.first_where(it => it.id == shown.payer_id) else continue
    <p class="alert warning absent">
      "{shown.name} {absence_text(absentee.absence)}, so can't answer."
    </p>
  }
}

pub view AfterWedding(needed_by: time.Date, wedding_day: time.Date) {
  warning = planning.after_wedding_text(needed_by, wedding_day) else return

  <p class="alert warning">{warning}</p>
}

// The dates that matter to a change, as the stops of a voyage.
pub view Voyage(passage: Passage, need: Need, is_ordered: Bool = false) {
  <ol class="voyage">
    match passage {
      :by_sailing(sailing) => {
        <Stop icon={icons.alarm_clock} label="Order by" when={moment_text(sailing.deadline())}>
          "Fiji time"
          if not is_ordered { ", " <RelativeTime at={sailing.deadline()}/> }
        </Stop>
        <Stop icon={icons.ship} label="{sailing.boat} arrives" when={day_text(sailing.arrives_on)}>
          "No charter fee"
        </Stop>
      }
      :by_charter(fee, missed) => {
        if missed is some(sailing) and not is_ordered {
          <Stop
            class="missed"
            icon={icons.alarm_clock_off}
            label="Missed {sailing.boat}"
            when={moment_text(sailing.deadline())}
          >
            "Its orders have closed"
          </Stop>
        }
        <Stop
          class="chartered"
          icon={icons.sailboat}
          label="By charter"
          when="{dollars(fee)} extra"
        >
          if is_ordered { "No sailing could bring it" } else { "No sailing can bring it" }
        </Stop>
      }
      :by_shared_charter(day, whole_fee, part) => <Stop
        class="chartered"
        icon={icons.sailboat}
        label="Shared charter arrives"
        when={day_text(day)}
      >
        "This change's part of the {dollars(whole_fee)} fee is {dollars(part)}"
      </Stop>
      :no_boat_yet(fee_day) => <Stop
        icon={icons.hourglass}
        label="Waiting for a sailing"
        when="No boat yet"
      >
        "A charter fee would start on {day_text(fee_day)}"
      </Stop>
    }
    <Stop icon={icons.tree_palm} label="Needed by" when={day_text(need.needed_by)}>
      if need.not_before is some(first_day) {
        "Not before {day_text(first_day)}"
      } else {
        "On the island"
      }
    </Stop>
  </ol>
}

view Stop(icon: icons.Drawing, label: Str, when: Str, children: view(), ...li) {
  <li ...>
    <span class="buoy"><Icon name={icon}/></span>
    <div>
      <span class="stop">{label}</span>
      <strong>{when}</strong>
      <small class="muted">children()</small>
    </div>
  </li>
}
