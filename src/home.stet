// Each person's first screen: a trainee's own progress, or for staff, the roster of trainees.
import fields
import time { Date }
import server/backend { Now, User }
import server/http
import ../share/marking
import ../share/outlook { Line }
import ./access { Profile }
import ./progress { Progress, Stage, TraineePage, page_of, progress_of }
import ./roles
import ./state { State, database }

// The test's sections as they stand on `day`, for the attempt that's open or else the next. Those
// that are `apart` have no valid pass, but aren't in the open attempt.
pub data Groups { day: Date, to_take: List<Line>, apart: List<Line>, passed: List<Line> }

// A row's `sections` and dates describe an attempt to come, so a qualified trainee has none of
// them.
pub data RosterRow {
  id: Text,
  name: Text,
  email: Text?,
  stage: Stage,
  assessor: Text?,
  qualified_on: Date?,
  is_withdrawn: Bool,
  sections: Groups? = none,
  due_count: Int? = none,
  earliest_date: Date? = none,
  first_expiry: Date? = none,
}

pub RosterRow is fields.Fields

pub data Roster { today: Date, section_count: Int, rows: List<RosterRow> }

pub type Home = own(TraineePage) | roster(Roster)

export query first_screen(user: User, request: http.Request, now: Now) -> Home {
  profiles = access.roster_profiles(user)
  database.read(request, db => screen_for(user, db, now, profiles))
}

// privacy.stet's proof begins here, so put any new logic here and not in the query.
pub fn screen_for(user: User, db: State, now: Now, profiles: List<Profile>?) -> Home {
  // No one trainee keeps the staff from their roster, however out of date the profiles are.
  claim if roles.is_staff(user.role) and profiles is not none { succeeds }

  // Whoever is signed in and has no roster is a current trainee.
  trainees = profiles
    else return Home.own(page_of(user, db, now, Profile { id: user.id, account: :trainee }))
  today = db.today(now)

  // The profiles were read before `db`, so an invitation may have been deleted since.
  rows = trainees
    .filter(it => db.names.has(it.id))
    .map(it => roster_row(progress_of(user, db, today, now, it)))
  soonest_first =
    rows.sorted_by(it => (it.first_expiry is none, it.first_expiry else today, it.name))
  Home.roster(Roster { today, section_count: db.plan.sections.size, rows: soonest_first })
}

fn roster_row(trainee: Progress) -> RosterRow {
  claim result.due_count == result.sections?.to_take.size

  Progress { name, email, stage, qualified_on, lines, earliest_date, open, .. } = trainee
  row = RosterRow {
    id: trainee.trainee_id,
    name,
    email,
    stage,
    assessor: open?.assessor,
    qualified_on,
    is_withdrawn: trainee.withdrawal is not none,
  }

  if stage is :qualified | :no_test { return row }

  sections = groups_of(trainee)
  RosterRow {
    ..row,
    sections,
    due_count: sections.to_take.size,
    earliest_date: if stage is :ready | :waiting { earliest_date } else { none },
    first_expiry: outlook.expiries_from(lines, earliest_date).first()?.last_day,
  }
}

fn groups_of(trainee: Progress) -> Groups {
  // Every section is shown once, and none as passed without a valid pass.
  claim every line in trainee.lines {
    groups = [result.to_take.has(line), result.apart.has(line), result.passed.has(line)]
    groups == [true, false, false]
      or groups == [false, true, false]
      or groups == [false, false, true]
  }

  claim every line in result.passed { line.standing.is_valid_on(result.day) }
  claim every line in result.apart { not line.standing.is_valid_on(result.day) }

  // An open attempt keeps its sections, whatever has happened since its start.
  claim if trainee.open is some(open) {
    result.to_take
      == trainee.lines.filter(line => open.sections.any(it => it.id == line.section.id))
  }

  Progress { lines, today, earliest_date, .. } = trainee
  day = trainee.open.map(it => marking.today_for_attempt(it.started_on, today)) else earliest_date
  to_take = match trainee.open {
    some(open) => lines.filter(line => open.sections.any(it => it.id == line.section.id))
    none => outlook.due_on(lines, day)
  }

  others = lines.filter(it => not to_take.has(it))
  Groups {
    day,
    to_take,
    apart: others.filter(it => not it.standing.is_valid_on(day)),
    passed: others.filter(it => it.standing.is_valid_on(day)),
  }
}
