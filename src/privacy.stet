// Proves that a trainee is told nothing about anyone else's record or address. Nothing calls this
// code.
import calls { CallError }
import error
import server/backend { Now, User }
import ./access { Profile }
import ./account { Me }
import ./home { Home }
import ./progress { TraineePage }
import ./record { Record }
import ./roles { Role }
import ./setup
import ./state { State }
import ../share/plan { Plan }

// Each query that doesn't take `Staff`, with its parameters. Add a case for each new one.
pub type Query = me | test_plan | first_screen | of_trainee(Profile)

type Reply =
  | me(Me)
  | test_plan(Plan)
  | first_screen(Home)
  | of_trainee(TraineePage)
  | refused(CallError)
  | failed(error.Error)

fn reply_to(user: User, db: State, now: Now, asked: Query) -> Reply {
  match asked {
    :me => :me(account.me(user, db))
    :test_plan => :test_plan(setup.current(user, db))
    // `access.roster_profiles` claims that a trainee has no roster.
    :first_screen => :first_screen(home.screen_for(user, db, now, none))
    :of_trainee(whose) => :of_trainee(progress.page_of(user, db, now, whose))
  }
}

fn reply_or_refusal(user: User, db: State, now: Now, asked: Query) -> Reply {
  reply_to(user, db, now, asked) catch failure {
    match failure {
      CallError(refusal) => :refused(refusal)
      error.Error(problem) => :failed(problem)
    }
  }
}

// Giving someone else any record at all, even their first, changes no reply and no refusal.
pub fn another_record_changes_no_reply(
  user: User,
  edit db: State,
  now: Now,
  asked: Query,
  other_id: Str,
  other_record: Record,
) -> ProofOnly<Bool> fails nothing {
  claim result

  // This doesn't ask access.stet, or a mistake there would change the rule along with the code.
  if user.id == other_id or user.role >= Role.assessor.rank() { return proof_only(true) }

  before = reply_or_refusal(user, db, now, asked)
  db.put_record(other_id, other_record)
  after = reply_or_refusal(user, db, now, asked)
  proof_only(identical(before, after))
}

// Of those queries, only this one is given an address.
pub fn an_address_changes_no_reply(
  user: User,
  db: State,
  now: Now,
  whose: Profile,
  email: Text?,
) -> ProofOnly<Bool> fails nothing {
  claim result

  if user.role >= Role.assessor.rank() { return proof_only(true) }

  before = reply_or_refusal(user, db, now, :of_trainee(whose))
  after = reply_or_refusal(user, db, now, :of_trainee(Profile { ..whose, email }))
  proof_only(identical(before, after))
}
