// Small signs of how things stand. Each has an icon or a word, so that none relies on its color.
import icons { Icon }
import time { Date }
import ../../share/marking { Outcome, Standing }
import ../../src/progress { Stage }

pub view StageBadge(stage: Stage) {
  <span class="badge {stage_tone(stage)}">{stage.label}</span>
}

// It goes with a trainee's name, which another may share.
pub view Address(email: Text?) {
  if email is some(address) { <small class="address">{address}</small> }
}

pub view WithdrawnBadge() { <span class="badge danger">"Qualification withdrawn"</span> }

table stage_tone(stage: Stage) -> Literal {
  :being_assessed                       => "hue-4"
  :holds_all                            => "warning"
  :ready                                => "primary"
  :waiting or :no_test or :not_training => "neutral"
  :qualified                            => "success"
}

pub view OutcomeIcon(outcome: Outcome) {
  <span class="sign {outcome.name}">
    match outcome {
      :passed => <Icon name={icons.check}/>
      :failed => <Icon name={icons.x}/>
      :serious_fault => <Icon name={icons.triangle_alert}/>
      :not_tested => <Icon name={icons.minus}/>
    }
  </span>
}

pub view CanceledIcon() {
  <span class="sign canceled"><Icon name={icons.ban}/></span>
}

pub view StandingIcon(standing: Standing, day: Date) {
  match standing {
    :passed(pass) if pass.last_day() >= day => <OutcomeIcon outcome={:passed}/>
    :passed(_) | :lapsed(_) => <span class="sign expired"><Icon name={icons.hourglass}/></span>
    :failed(_) => <OutcomeIcon outcome={:failed}/>
    :faulted(..) => <OutcomeIcon outcome={:serious_fault}/>
    :canceled(..) => <CanceledIcon/>
    :untested => <OutcomeIcon outcome={:not_tested}/>
  }
}
