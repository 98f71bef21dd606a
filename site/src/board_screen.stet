// The front page, which a team looks at to decide what to fix next.
import icons { Icon }
import locale
import widgets/tabs
import ../../src/account { Me }
import ../../src/answer_queries { Question }
import ../../src/board { Board, UnansweredCause, UnpromisedCause }
import ../../src/listing { FixRow, IncidentRow }
import ./answer_form { AnswerButton, AnswerDialog }
import ./getting_started { GettingStarted }
import ./layout { Shell }
import ./parts { AgeStat, FixByline, RecordLink, Stat, incidents_text, minutes_text, toll_text }
import ./timeline { Axis, Legend, Scale, Timeline }

table Whose | label: Str {
  everyone  | "Everyone's"
  mine      | "Mine"
}

view BoardScreen(edit whose: Whose = :everyone) at "/" in Shell {
  live shown = await Server.board.current()
  live me = await Server.account.me()
  live is_blank =
    @shown.ranked.is_empty() and @shown.unpromised.is_empty() and @shown.finished_count == 0

  <title>"What to fix next"</title>
  <header>
    <hgroup>
      <h1>"What to fix next"</h1>
      <p>
        "Open fixes, ranked by the minutes of outage that their cause has had a part in since the promise."
      </p>
    </hgroup>
    <RecordLink/>
  </header>
  if @is_blank {
    <GettingStarted is_lead={@me.is_lead}/>
  } else {
    <Standings shown={@shown} me={@me} whose={edit @whose}/>
  }
}

view Standings(shown: Board, me: Me, edit whose: Whose) {
  <Totals shown={shown}/>
  <div class="with-aside">
    <div>
      <tabs.Tabs
        id="whose"
        aria-label="Whose fixes"
        items={Whose.all}
        selected={@whose}
        on.select={@whose = value}
      >
        view label(choice) { {choice.label} }
      </tabs.Tabs>
      <tabs.Panel id="whose">
        <Ranking shown={shown} owner_id={if @whose is :mine { me.id } else { none }}/>
      </tabs.Panel>
    </div>
    <aside class="stack">
      <CameBackAnyway
        rows={shown.came_back}
        has_comebacks={shown.has_comebacks}
        is_lead={me.is_lead}
      />
      if not shown.unpromised.is_empty() { <NothingPromised causes={shown.unpromised}/> }
    </aside>
  </div>
}

view Totals(shown: Board) {
  live hit_count = shown.ranked.count(fix => fix.since_promise.minutes > 0)
  live oldest = shown.ranked.map(fix => fix.promised_at).min()

  <dl class="stats">
    <Stat
      label="Lost while waiting"
      figure={minutes_text(shown.repeats.sum(it => it.minutes))}
      note="in {incidents_text(shown.repeats.size)}"
    />
    <Stat label="Open fixes" figure="{shown.ranked.size}" note="{@hit_count} with a repeat"/>
    <Stat
      label="Came back anyway"
      figure="{shown.came_back.sum(it => it.fixes.size)}"
      note="unanswered, of {shown.finished_count} finished"
    />
    if @oldest is some(oldest) {
      <AgeStat label="Oldest open promise" since={oldest}/>
    }
  </dl>
}

// With an `owner_id` it has only that person's fixes, which keep their places among everyone's.
view Ranking(shown: Board, owner_id: Text?) {
  live scale = Scale(shown.repeats, shown.ranked, parts.now)

  if not shown.ranked.any(fix => is_for(fix, owner_id)) {
    <p class="empty">
      if owner_id is none { "No fixes are open." } else { "You don't own any open fixes." }
    </p>
  } else {
    <div class="ranked heading"><div class="history"><Axis scale={@scale}/></div></div>
    <ol class="ranking">
      for index, fix in shown.ranked if is_for(fix, owner_id) {
        <RankedFix place={index + 1} fix={fix} repeats={shown.repeats} scale={@scale}/>
      }
    </ol>
    <Legend/>
  }
}

fn is_for(fix: FixRow, owner_id: Text?) -> Bool {
  owner_id is none or owner_id == fix.work.owner_id
}

view RankedFix(place: Int, fix: FixRow, repeats: [IncidentRow], scale: Scale) {
  live counted_ids = Set.of(fix.since_promise.incident_ids)
  live counted = repeats.filter(it => @counted_ids.has(it.id))

  <li class="ranked" class.quiet={@counted.is_empty()}>
    <span class="place">"{place}"</span>
    <div class="about">
      <a class="title" href="/fixes/{fix.id}">{fix.work.title}</a>
      <FixByline fix={fix}/>
    </div>
    <div class="history"><Timeline scale={scale} incidents={@counted} fix={fix}/></div>
    <p class="toll">
      <strong>{minutes_text(fix.since_promise.minutes)}</strong>
      <small>
        if @counted.is_empty() { "no repeats" } else { {incidents_text(@counted.size)} }
      </small>
    </p>
  </li>
}

view CameBackAnyway(rows: [UnansweredCause], has_comebacks: Bool, is_lead: Bool) {
  var limit = 5
  var question: Question? = none

  <section class="card stack came-back" class.alarming={not rows.is_empty()}>
    <h2><Icon name={icons.repeat_2}/>"Came back anyway"</h2>
    if not has_comebacks {
      <p class="muted">"No finished fix has seen its cause again."</p>
    } else if rows.is_empty() {
      <p class="muted">"Every comeback has been answered."</p>
    } else {
      <ul class="list">
        for row in rows[..min(@limit, rows.size)] key row.cause.id {
          <UnansweredItem row={row} is_lead={is_lead} question={edit @question}/>
        }
      </ul>
      if rows.size > @limit {
        <button on.click={@limit = rows.size}>"Show all {rows.size} causes"</button>
      }
    }
  </section>
  <AnswerDialog question={edit @question}/>
}

view UnansweredItem(row: UnansweredCause, is_lead: Bool, edit question: Question?) {
  var limit = 5

  <li>
    <div>
      <a class="title" href="/causes/{row.cause.id}">{row.cause.name}</a>
      <p class="outage">{toll_text(row.toll.minutes, row.toll.incident_ids.size)}</p>
      for fix in row.fixes[..min(@limit, row.fixes.size)] {
        <p class="defeated">
          <a href="/fixes/{fix.id}">{fix.work.title}</a>
          <small class="muted">
            "FIX-{fix.id} · {fix.owner_name}"
            if fix.done_at is some(done_at) { " · done {locale.moment_date(done_at)}" }
          </small>
        </p>
      }
      if row.fixes.size > @limit {
        <p>
          <button class="link" on.click={@limit = row.fixes.size}>
            "Show all {row.fixes.size} fixes"
          </button>
        </p>
      }
      <AnswerButton cause={row.cause} is_lead={is_lead} question={edit @question}/>
    </div>
  </li>
}

view NothingPromised(causes: [UnpromisedCause]) {
  <section class="card stack unpromised">
    <h2><Icon name={icons.circle_dashed}/>"Nothing promised"</h2>
    <p class="muted">
      "These causes have no open fix, and none has been finished since they struck. "
      "Accepted comebacks are left out."
    </p>
    <ul class="list">
      for it in causes key it.cause.id {
        <li>
          <div>
            <a class="title" href="/causes/{it.cause.id}">{it.cause.name}</a>
            <small>{toll_text(it.toll.minutes, it.toll.incident_ids.size)}</small>
          </div>
        </li>
      }
    </ul>
  </section>
}
