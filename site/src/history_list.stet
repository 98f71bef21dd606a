// Who did what to an incident or a fix, oldest first.
import locale
import ../../src/history { Line }

pub view HistoryList(lines: [Line]) {
  <aside class="card stack">
    <h2>"History"</h2>
    <ol class="history">
      for index, line in lines key index {
        <li>
          <p><strong>{line.author}</strong>" {line.deed}"</p>
          for position, detail in line.details key position {
            <p>
              match detail {
                :text(text) => "{text}"
                :moved_start(was, now) => "Began: {locale.date_time(was)} → {locale.date_time(now)}"
              }
            </p>
          }
          <small class="muted">{locale.date_time(line.at)}</small>
        </li>
      }
    </ol>
  </aside>
}
