// The form on which an assessor marks the attempt that they've started.
import drafts
import editing { Draft }
import locale
import widgets/toasts
import ../../share/marking { Mark, Outcome }
import ../../share/plan { Plan, Section }
import ../../src/attempts
import ../../src/progress { OpenAttempt, Progress }
import ../../src/record { Entry }
import ./badges { OutcomeIcon }
import ./sheet_preview { SheetPreview }
import ./words

pub view MarkingSheet(progress: Progress, open: OpenAttempt, sheet_id: Text) {
  // No outcome is chosen to begin with, so nobody passes by default.
  var draft = Draft<List<Entry>>.blank().preset((edit rows) => {
    for section in open.sections { rows.add().section_id.set(section.id) }
  })

  live marks = chosen_marks(open.sections, @draft.map(row => row.outcome.value()))

  <form
    class="marking"
    edits={edit @draft}
    key={sheet_id}
    on.submit={
      await Server.attempts.save(progress.trainee_id, sheet_id, form)
      toasts.show("{progress.name}'s attempt has been saved.", kind: :success)
      Window.scroll_into_view("trainee-heading")
    }
  >
    <div class="stack">
      if open.started_on < progress.today {
        <p class="alert warning">
          "You started this on {words.date(open.started_on, progress.today)}. Its passes will run from that day, and "
          if open.judged_on == open.started_on {
            "qualifying goes by that day too, if you save it within {marking.shift_hours} hours of its start."
          } else {
            "any that have expired since then no longer count."
          }
        </p>
      }
      for at, section in open.sections {
        <SectionMarks section={section} entry={edit @draft[at]} progress={progress}/>
      }
    </div>
    <aside class="card stack">
      <SheetPreview progress={progress} open={open} marks={@marks}/>
      <drafts.Autosave name="attempt {sheet_id}"/>
      <button class="primary">"Save the attempt"</button>
      <small class="muted">"It can't be changed once it's saved."</small>
    </aside>
  </form>
}

// Erases what this device has kept of those sheets. Going by the record covers other tabs, and an
// abandoning whose reply was lost.
pub view DropMarks(sheet_ids: List<Text>) {
  live stale = drafts.all.filter(draft => sheet_ids.any(id => draft.place.contains(id)))

  task erase {
    restart on @stale

    for draft in @stale { drafts.discard(draft) }
  }
}

fn chosen_marks(sections: [Section], outcomes: [Outcome?]) -> List<Mark> {
  var marks = List<Mark>()
  for at, section in sections {
    if outcomes.get(at) is some(some(outcome)) { marks.push(Mark { section, outcome }) }
  }

  marks
}

view SectionMarks(section: Section, edit entry: Draft<Entry>, progress: Progress) {
  live name = section.terms.name
  live linked = progress.lines.filter(it => section.terms.cancels.has(it.section.id))

  <div class="card stack section-marks">
    <hgroup><h2>{@name}</h2><p>{section.terms.guidance}</p></hgroup>
    <fieldset class="outcomes" aria-label={@name}>
      for outcome in Outcome.all {
        <label class={outcome.name}>
          <input
            type="radio"
            aria-label="{@name}: {outcome.label}"
            value={outcome}
            checked={edit @entry.outcome}
          />
          <OutcomeIcon outcome={outcome}/>
          {outcome.label}
        </label>
      }
    </fieldset>
    if not @linked.is_empty() {
      <small class="muted">
        "A serious fault here also cancels {locale.list(@linked.map(it => Text(it.section.terms.name)))}."
      </small>
    }
    <div>
      <textarea
        rows="1"
        aria-label="Note on {@name}"
        placeholder="A note for the trainee"
        value={edit @entry.note}
      ></textarea>
    </div>
  </div>
}
