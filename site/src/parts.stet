// The small pieces that several screens share.
import locale
import ../../src/account
import ../../src/listing { CauseTag, FixRow }

// Close enough for ages and timelines.
pub var now = Clock.now()

task keep_time {
  loop {
    await sleep(1m)
    @now = Clock.now()
  }
}

pub fn minutes_text(minutes: Int) -> Text { "{minutes.with_commas()} min" }

pub fn incidents_text(count: Int) -> Text { count.with_noun("incident", "incidents") }

// One figure in a `<dl class="stats">`.
pub view Stat(label: Str, figure: Str, note: Str) {
  <div><dt>{label}</dt><dd>{figure}</dd><dd>{note}</dd></div>
}

pub view CauseLink(cause: CauseTag) {
  <a class="badge cause" href="/causes/{cause.id}">{cause.name}</a>
}

pub view Owner(fix: FixRow) {
  live team = Server.account.teammates()
  live has_left = @team is some(team) and not team.any(it => it.id == fix.work.owner_id)

  <span>{fix.owner_name}</span>
  if @has_left and fix.standing is :open { " " <span class="badge warning">"Has left"</span> }
}

// The line under a fix's title.
pub view FixByline(fix: FixRow) {
  <p class="byline">
    <CauseLink cause={fix.cause}/>
    <span>
      <Owner fix={fix}/>
      if fix.done_at is some(done_at) {
        " · done {locale.moment_date(done_at)}"
      } else {
        " · promised {locale.moment_date(fix.promised_at)}"
      }
    </span>
  </p>
}
