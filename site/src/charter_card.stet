// One charter in the timetable, with its load.
import ../../src/chartered { ListedCharter }
import ./change_parts { StatusBadge }
import ./parts { DateTile }

pub view CharterCard(listed: ListedCharter) {
  <article class="card sailing charter" class.closed={listed.has_passed}>
    <DateTile day={listed.day}/>
    <div class="sailing-facts">
      <h2>
        if listed.is_shared {
          <a href="/charters/{listed.id}">"Shared charter"</a>
        } else {
          "Charter"
        }
      </h2>
      <p>"{listed.couple} · {if listed.is_ordered { "Ordered" } else { "Not ordered" }}"</p>
    </div>
    <ul class="list manifest">
      for change in listed.load {
        <li>
          <div><a href="/changes/{change.change_id}">{change.title}</a></div>
          <StatusBadge status={change.status}/>
        </li>
      }
    </ul>
  </article>
}
