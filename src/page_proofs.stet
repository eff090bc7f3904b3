// Proves that a trainee's page is given the right facts. Nothing calls this code.
import server/backend { Now, User }
import ../share/plan { Plan }
import ./access { Profile }
import ./history { AbandonedAttempt, PastAttempt, PastReport }
import ./home
import ./progress { Progress, TraineePage }
import ./record { Record }
import ./roles
import ./state { State }

// The page works out the next attempt and the expiries from these, by share/outlook.stet.
spec fn is_true_of(shown: Progress, saved: Record, db: State, now: Now) -> Bool {
  shown.today == db.today(now)
    and shown.lines == saved.lines(db.plan)
    and shown.earliest_date == saved.earliest_date(db.today(now))
    and shown.qualified_on == saved.qualified_on
    and shown.open?.judged_on == saved.sheet.map(it => it.judging_day(db.today(now), now))
    and shown.waits == db.plan.waits
}

pub proof fn a_page_is_that_trainees(
  user: User,
  db: State,
  now: Now,
  whose: Profile,
  saved: Record,
) {
  claim if db.holds(whose.id, saved) and progress.page_of(user, db, now, whose) returns page {
    is_true_of(page.progress, saved, db, now)
      and (not roles.is_staff(user.role) or page.progress.email == whose.email)
  }
}

pub proof fn a_first_screen_is_their_own(user: User, db: State, now: Now, saved: Record) {
  claim if db.holds(user.id, saved) and home.screen_for(user, db, now, none) returns screen {
    screen is :own(page) and is_true_of(page.progress, saved, db, now)
  }
}

fn past_of(page: TraineePage) -> (List<PastAttempt>, List<AbandonedAttempt>, List<PastReport>) {
  (page.attempts, page.abandoned, page.reports)
}

pub fn another_test_changes_no_past_attempt(
  user: User,
  edit db: State,
  now: Now,
  whose: Profile,
  other_plan: Plan,
) -> ProofOnly<Bool> fails nothing {
  claim result

  before = some(past_of(progress.page_of(user, db, now, whose))) catch _ { none }
  db.plan = other_plan
  after = some(past_of(progress.page_of(user, db, now, whose))) catch _ { none }
  proof_only(identical(before, after))
}
