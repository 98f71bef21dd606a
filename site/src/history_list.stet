// Who did what to an incident or a fix, oldest first.
import locale
import extra/diff_view
import extra/prose_diff
import widgets/dialog
import ../../src/history { Line }

pub view HistoryList(lines: [Line]) {
  <aside class="card stack">
    <h2>"History"</h2>
    <ol class="history">
      for index, line in lines key index {
        <li>
          <p><strong>{line.author}</strong>" {line.deed}"</p>
          for position, detail in line.details key position {
            match detail {
              :text(text) => <p>{text}</p>
              :moved_start(was, now) => <p>
                "Began: {locale.date_time(was)} → {locale.date_time(now)}"
              </p>
              :rewritten(was, now) => <Rewrite was={was} now={now}/>
            }
          }
          <small class="muted">{locale.date_time(line.at)}</small>
        </li>
      }
    </ol>
  </aside>
}

view Rewrite(was: Str, now: Str) {
  var is_open = false

  <div><button class="link" on.click={@is_open = true}>"See how the write-up changed"</button></div>
  if @is_open {
    <dialog.Dialog
      class="wide-dialog"
      aria-label="Changes to the write-up"
      on.close={@is_open = false}
    >
      <div class="stack">
        <div class="row spread">
          <h2>"Changes to the write-up"</h2>
          <button on.click={@is_open = false}>"Close"</button>
        </div>
        <diff_view.Prose before={prose_diff.from_text(was)} after={prose_diff.from_text(now)}/>
      </div>
    </dialog.Dialog>
  }
}
