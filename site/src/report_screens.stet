// The forms that record an incident and correct one.
import drafts
import editing { Draft }
import locale
import router
import text_search
import widgets/combobox { Option }
import ../../share/naming { name_key }
import ../../src/causes
import ../../src/incident_queries
import ../../src/incidents
import ../../src/listing { CauseTag }
import ../../src/model { CauseIds, Report }
import ./forms { Field, FormButtons }
import ./layout { Shell }

view RecordScreen() at "/incidents/new" in Shell {
  live causes = await Server.causes.list()
  var draft = Draft<Report>.blank()

  <title>"Record an incident"</title>
  <h1>"Record an incident"</h1>
  if @causes.all(cause => cause.is_retired) {
    <p class="alert warning form-page">
      "There are no causes to pick yet. A review lead has to add one first."
    </p>
  }
  <form
    class="card form-page"
    edits={edit @draft}
    key={1}
    on.submit={
      id = await Server.incidents.record(form)
      router.replace("/incidents/{id}")
    }
  >
    <ReportFields report={edit @draft} causes={@causes}/>
    <drafts.Autosave name="report"/>
    <FormButtons accept="Record it" on.cancel={router.push("/incidents")}/>
  </form>
}

view CorrectScreen(id: Int) at "/incidents/{id}/correct" in Shell {
  live causes = await Server.causes.list()
  live review = await Server.incident_queries.review(id)
  var draft = Draft.of(@review.report)

  <title>"Correct INC-{id}"</title>
  <hgroup>
    <h1>"Correct INC-{id}"</h1>
    <p>"A correction can change the ranking, so it's kept in the incident's history."</p>
  </hgroup>
  if not @review.may_correct {
    <p class="alert form-page">
      "Only whoever recorded an incident, or a review lead, can correct it."
    </p>
    return
  }
  <form
    class="card form-page"
    edits={edit @draft}
    key={id}
    on.submit={
      await Server.incidents.correct(id, form)
      router.return_to("/incidents/{id}")
    }
  >
    <ReportFields report={edit @draft} causes={@causes}/>
    <drafts.Autosave name="correction"/>
    <FormButtons accept="Save" on.cancel={router.push("/incidents/{id}")}/>
  </form>
}

view ReportFields(edit report: Draft<Report>, causes: [CauseTag]) {
  <Field
    label="What broke"
    value={edit @report.title}
    placeholder="Checkout returned errors"
    required
  />
  <div class="pair">
    <div>
      <Field label="When it began" type="datetime-local" value={edit @report.began} required/>
      <small class="muted">"In your time zone, {locale.zone_name() else "UTC"}"</small>
    </div>
    <Field label="Length in minutes" inputmode="numeric" value={edit @report.minutes} required/>
  </div>
  <CausePicker picked={edit @report.cause_ids} causes={causes}/>
  <div>
    <label>
      "What happened (optional)"
      <textarea
        class="tall"
        value={edit @report.story}
        placeholder="The impact, the timeline and how it ended"
      ></textarea>
    </label>
  </div>
}

view CausePicker(edit picked: Draft<CauseIds>, causes: [CauseTag]) {
  var search = ""
  live picked_ids = @picked.filter_map(id => id.value())
  live chosen =
    @picked_ids.filter_map(id => causes.first_where(it => it.id == id).map(it => option(it)))
  live offered = matching(causes, @search)

  <div class="picker">
    <label for="causes">"What caused it"</label>
    <combobox.MultiSelect
      id="causes"
      placeholder="Search the causes"
      form-part={edit @picked}
      form-problem={if not @search.is_blank() { "Pick that cause from the list, or clear it." }}
      chosen={@chosen}
      options={@offered.map(it => option(it))}
      on.search={@search = value}
      on.change={
        @picked.clear()
        for choice in value { @picked.add().set(choice.value.to_int() else continue) }
      }
    >
      view row(choice) {
        <span class="choice">
          <span>{choice.label}</span>
          <small class="muted">
            {causes.first_where(it => option(it) == choice)?.guidance else ""}
          </small>
        </span>
      }
    </combobox.MultiSelect>
    <small class="muted">
      "Pick each one that had a part. If one is missing, ask a review lead to add it."
    </small>
  </div>
}

// Enter picks the first, so the best matches come first. Each group keeps its order.
fn matching(causes: [CauseTag], search: Str) -> List<CauseTag> {
  key = name_key(search)
  var named = List<CauseTag>(), by_name = List<CauseTag>(), by_guidance = List<CauseTag>()
  for cause in causes {
    if cause.is_retired { continue }
    if name_key(cause.name) == key {
      named.push(cause)
    } else if text_search.contains("{cause.name} ", search) {  // They may have typed a space next.
      by_name.push(cause)
    } else if text_search.contains("{cause.name} {cause.guidance}", search) {
      by_guidance.push(cause)
    }
  }

  named + by_name + by_guidance
}

fn option(cause: CauseTag) -> Option { Option { value: "{cause.id}", label: cause.name } }
