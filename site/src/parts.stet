// Small pieces that several screens draw.
import icons { Icon }
import time
import ../../share/boats { Cargo }
import ../../share/fiji_time

pub view CargoIcon(cargo: Cargo) {
  match cargo {
    :flowers => <Icon name={icons.flower_2}/>
    :food => <Icon name={icons.utensils}/>
    :furniture => <Icon name={icons.armchair}/>
    :other => <Icon name={icons.package}/>
  }
}

// A leaf from a calendar.
pub view DateTile(day: time.Date) {
  <div class="date-tile">
    <span>{fiji_time.weekday_text(day)}</span>
    <strong>"{day.day}"</strong>
    <span>"{fiji_time.month_text(day)} {day.year}"</span>
  </div>
}

// The buttons at the foot of a form.
pub view FormButtons(save: Str, on.cancel) {
  <footer>
    <button type="button" on.click={on.cancel()}>"Cancel"</button>
    <button class="primary">{save}</button>
  </footer>
}

pub view BackLink(label: Str, ...a) {<a class="back" ...><Icon name={icons.arrow_left}/>{label}</a>}
