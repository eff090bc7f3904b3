// Small signs of how things stand. Each has an icon or a word, so that none relies on its color.
import icons { Icon }
import time { Date }
import ../../share/marking { Standing }
import ../../src/progress { Stage }

pub view StageBadge(stage: Stage) {
  <span class="badge {stage_tone(stage)}">{stage.label}</span>
}

table stage_tone(stage: Stage) -> Literal {
  :being_assessed      => "hue-4"
  :holds_all           => "warning"
  :ready               => "primary"
  :waiting or :no_test => "neutral"
  :qualified           => "success"
}

pub view StandingIcon(standing: Standing, day: Date) {
  match standing {
    :passed(pass) if pass.last_day() >= day => <span class="sign passed">
      <Icon name={icons.check}/>
    </span>
    :passed(_) => <span class="sign expired"><Icon name={icons.hourglass}/></span>
    :failed(_) => <span class="sign failed"><Icon name={icons.x}/></span>
    :faulted(_) => <span class="sign serious_fault"><Icon name={icons.triangle_alert}/></span>
    :canceled(_, _) => <span class="sign canceled"><Icon name={icons.ban}/></span>
    :untested => <span class="sign not_tested"><Icon name={icons.minus}/></span>
  }
}
