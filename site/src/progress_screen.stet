// One trainee's page, which is their own first screen and which staff open from the roster.
import icons { Icon }
import locale
import ../../src/progress { Progress }
import ./badges { StageBadge }
import ./layout { Shell }
import ./next_attempt { AttemptUnderWay, CostOfWaiting, NextAttempt }

view TraineeScreen(id: Text) at "/trainees/{id}" in Shell {
  live shown = await Server.progress.of_trainee(id)

  <ProgressPage progress={@shown}/>
}

pub view ProgressPage(progress: Progress) {
  live heading = if progress.is_own { "Your assessment" } else { progress.name }

  <title>{@heading}</title>
  <header>
    <div class="row"><h1>{@heading}</h1><StageBadge stage={progress.stage}/></div>
  </header>

  if progress.qualified_on is some(day) {
    <div class="qualified">
      <Icon name={icons.badge_check}/>
      <div>
        <h2>"Qualified on {locale.date(day, :long)}"</h2>
        <p>"Every section had a valid pass on that day."</p>
      </div>
    </div>
  } else if progress.stage is :no_test {
    <p class="empty">"The training lead hasn't set up the test yet."</p>
  } else {
    <div class="columns outlook">
      if progress.open is some(open) {
        <AttemptUnderWay progress={progress} open={open}/>
      } else {
        <NextAttempt progress={progress}/>
      }
      <CostOfWaiting progress={progress}/>
    </div>
  }
}
