// The small pieces that several screens share.
import icons { Icon }
import locale
import ../../src/account
import ../../src/listing { CauseTag, FixRow, Standing }
import ../../src/scoring { Toll }

// Close enough for ages and timelines.
pub var now = Clock.now()

task keep_time {
  loop {
    await sleep(1m)
    @now = Clock.now()
  }
}

pub fn minutes_text(minutes: Int) -> Text { "{minutes.with_commas()} min" }

pub fn incidents_text(count: Int) -> Text { count.with_noun("incident", "incidents") }

// As in "55 min in 1 incident".
pub fn toll_text(minutes: Int, incident_count: Int) -> Text {
  "{minutes_text(minutes)} in {incidents_text(incident_count)}"
}

// One figure in a `<dl class="stats">`.
pub view Stat(label: Str, figure: Str, note: Str) {
  <div><dt>{label}</dt><dd>{figure}</dd><dd>{note}</dd></div>
}

pub view TollStat(label: Str, toll: Toll) {
  <Stat
    label={label}
    figure={minutes_text(toll.minutes)}
    note="in {incidents_text(toll.incident_ids.size)}"
  />
}

pub view AgeStat(label: Str, since: Moment) {
  live days = max(0, (@now - since) / 24h)

  <Stat
    label={label}
    figure={@days.with_noun("day", "days")}
    note="since {locale.moment_date(since)}"
  />
}

pub view CauseLink(cause: CauseTag) {
  <a class="badge cause" href="/causes/{cause.id}">{cause.name}</a>
}

pub view Owner(fix: FixRow) {
  live team = Server.account.teammates()
  live has_left = @team is some(team) and not team.any(it => it.id == fix.work.owner_id)

  <span>{fix.owner_name}</span>
  if @has_left and fix.standing is :open { " " <span class="badge warning">"Has left"</span> }
}

// The line under a fix's title.
pub view FixByline(fix: FixRow) {
  <p class="byline">
    <CauseLink cause={fix.cause}/>
    <span>
      <Owner fix={fix}/>
      if fix.done_at is some(done_at) {
        " · done {locale.moment_date(done_at)}"
      } else {
        " · promised {locale.moment_date(fix.promised_at)}"
      }
    </span>
  </p>
}

pub table standing_label(standing: Standing) -> Str {
  :open      => "Open"
  :came_back => "Came back"
  :answered  => "Came back, answered"
  :holding   => "Done, holding"
  :dropped   => "Dropped"
}

pub view StandingBadge(standing: Standing) {
  <span
    class="status"
    class.warning={standing is :open}
    class.danger={standing is :came_back}
    class.success={standing is :holding}
  >
    {standing_label(standing)}
  </span>
}

pub view FixList(fixes: [FixRow]) {
  if fixes.is_empty() {
    <p class="empty">"Nothing has been promised."</p>
  } else {
    <ul class="list">
      for fix in fixes {
        <li>
          <div>
            <a class="title" href="/fixes/{fix.id}">{fix.work.title}</a>
            <FixByline fix={fix}/>
          </div>
          <p class="outcome">
            <StandingBadge standing={fix.standing}/>
            <small class="score muted">{score_text(fix)}</small>
          </p>
        </li>
      }
    </ul>
  }
}

fn score_text(fix: FixRow) -> Text {
  if fix.done_at is none {
    return "{minutes_text(fix.since_promise.minutes)} since promised"
  }

  "{minutes_text(fix.comeback?.minutes else 0)} since done"
}

pub view RecordLink() {
  <a class="button primary" href="/incidents/new"><Icon name={icons.plus}/>"Record an incident"</a>
}
