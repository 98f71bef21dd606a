// Answering a cause's comebacks.
import widgets/dialog
import widgets/toasts
import ../../src/answer_queries { OpenFix, Question }
import ../../src/answers
import ../../src/listing { CauseTag }
import ./answering { Unanswered, follow_up_news, seen_in, with_new_list }
import ./forms { Field, FormButtons, OwnerField }

type Choice = open_fix | new_fix | accept

// Fills in `question`, which opens the screen's AnswerDialog.
pub view AnswerButton(cause: CauseTag, is_lead: Bool, edit question: Question?) {
  if cause.is_retired and not is_lead {
    <small class="muted">"This cause is retired, so only a review lead can answer."</small>
  } else {
    <button
      aria-label="Answer for {cause.name}"
      on.click={@question = await Server.answer_queries.question(cause.id)}
    >
      "Answer"
    </button>
  }
}

// Draw this apart from the button, which goes away if someone else answers first.
pub view AnswerDialog(edit question: Question?) {
  if @question is some(asked) {
    <dialog.AlertDialog aria-label="Answer a comeback" on.close={@question = none}>
      <AnswerForm
        key={asked.cause.id}
        question={asked}
        on.outdated={@question = await Server.answer_queries.question(asked.cause.id)}
        on.close={@question = none}
      />
    </dialog.AlertDialog>
  }
}

// `question` doesn't follow other people's changes, so nothing joins the list unnoticed. It's only
// fetched again when the server says that it's out of date.
view AnswerForm(question: Question, on.outdated, on.close) {
  var choice = offered(question).first() else Choice.accept

  <form
    on.submit={
      (cause_id, seen) = (question.cause.id, seen_in(question.unanswered))
      news = {
        match @choice {
          :open_fix => {
            await Server.answers.follow_up(cause_id, seen, form)
            "The follow-up is saved."
          }
          :new_fix => follow_up_news(await Server.answers.promise(none, cause_id, seen, form))
          :accept => {
            await Server.answers.accept(cause_id, seen, form)
            "The acceptance is saved."
          }
        }
      } catch refusal {
        fail await with_new_list(refusal, () => await on.outdated())
      }

      toasts.show(news, kind: :success)
      await on.close()
    }
  >
    // With the focus on a control, a long list would open scrolled to its end.
    <h2 tabindex="-1" autofocus>"Answer for “{question.cause.name}”"</h2>
    <Unanswered rows={question.unanswered}/>
    <fieldset>
      <legend>"What happens next"</legend>
      // What they've chosen stays, so that a change never makes it another kind of answer.
      for option in Choice.all if option == @choice or offered(question).has(option) {
        <label>
          <input
            type="radio"
            name="choice"
            value={option.name}
            checked={@choice == option}
            on.change={@choice = option}
          />
          {label_of(option)}
        </label>
      }
    </fieldset>
    <Fields is_chosen={@choice is :open_fix}><FixField fixes={question.open_fixes}/></Fields>
    <Fields is_chosen={@choice is :new_fix}>
      <Field label="What will be done" name="title" required autocomplete="off"/>
      <OwnerField name="owner_id" required/>
    </Fields>
    <Fields is_chosen={@choice is :accept}>
      <div>
        <label>"Why nothing more will be done" <textarea name="reason" required></textarea></label>
      </div>
    </Fields>
    <FormButtons accept="Save the answer" on.cancel={on.close()}/>
  </form>
}

fn offered(question: Question) -> List<Choice> {
  Choice.all.filter(choice => match choice {
    :open_fix => not question.open_fixes.is_empty()
    :new_fix => not question.cause.is_retired
    :accept => question.may_accept
  })
}

table label_of(choice: Choice) -> Str {
  :open_fix => "Follow up with an open fix"
  :new_fix  => "Promise a new fix"
  :accept   => "Accept it, and do nothing more"
}

// The other choices' fields are only hidden, so that they keep what was typed.
view Fields(is_chosen: Bool, children: view()) {
  <fieldset hidden={not is_chosen} disabled={not is_chosen}>children()</fieldset>
}

view FixField(fixes: [OpenFix]) {
  <div>
    <label>
      "Which fix"
      <select name="fix_id" required>
        <option value="">"Choose a fix"</option>
        for fix in fixes {
          <option value="{fix.id}">"FIX-{fix.id}: {fix.title} ({fix.owner_name})"</option>
        }
      </select>
    </label>
  </div>
}
