// Each person's first screen: a trainee's own progress, or for staff, the roster of trainees.
import fields
import time { Date }
import server/backend { Now, User }
import server/http
import ../share/outlook { Line }
import ./access { Profile }
import ./progress { Progress, Stage, TraineePage, page_of, progress_of }
import ./roles
import ./state { State, database }

// A row's `lines` and dates describe the next attempt, so a qualified trainee has none of them.
pub data RosterRow {
  id: Text,
  name: Text,
  email: Text?,
  stage: Stage,
  assessor: Text?,
  qualified_on: Date?,
  is_withdrawn: Bool,
  lines: List<Line> = [],
  due_count: Int? = none,
  earliest_date: Date? = none,
  first_expiry: Date? = none,
}

pub RosterRow is fields.Fields

pub data Roster { today: Date, section_count: Int, rows: List<RosterRow> }

pub type Home = own(TraineePage) | roster(Roster)

export query first_screen(user: User, request: http.Request, now: Now) -> Home {
  profiles = access.roster_profiles(user)
  database.read(request, db => screen_for(user, db, now, profiles))
}

// privacy.stet's proof begins here, so put any new logic here and not in the query.
pub fn screen_for(user: User, db: State, now: Now, profiles: List<Profile>?) -> Home {
  // No one trainee keeps the staff from their roster, however out of date the profiles are.
  claim if roles.is_staff(user.role) and profiles is not none { succeeds }

  // Whoever is signed in and has no roster is a current trainee.
  trainees = profiles
    else return Home.own(page_of(user, db, now, Profile { id: user.id, account: :trainee }))
  today = db.today(now)

  // The profiles were read before `db`, so an invitation may have been deleted since.
  rows = trainees
    .filter(it => db.names.has(it.id))
    .map(it => roster_row(progress_of(user, db, today, now, it)))
  soonest_first =
    rows.sorted_by(it => (it.first_expiry is none, it.first_expiry else today, it.name))
  Home.roster(Roster { today, section_count: db.plan.sections.size, rows: soonest_first })
}

fn roster_row(trainee: Progress) -> RosterRow {
  Progress { name, email, stage, qualified_on, lines, earliest_date, open, .. } = trainee
  row = RosterRow {
    id: trainee.trainee_id,
    name,
    email,
    stage,
    assessor: open?.assessor,
    qualified_on,
    is_withdrawn: trainee.withdrawal is not none,
  }

  if stage is :qualified | :no_test { return row }

  RosterRow {
    ..row,
    lines,
    due_count: open?.sections.size else outlook.due_on(lines, earliest_date).size,
    earliest_date: if stage is :ready | :waiting { earliest_date } else { none },
    first_expiry: outlook.expiries_from(lines, earliest_date).first()?.last_day,
  }
}
