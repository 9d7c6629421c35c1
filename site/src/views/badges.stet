// Stages and statuses each have a shape as well as a color.
import icons { Icon }
import ../rules/conclusion { Status }
import ../rules/experiment { Stage }

pub view StageIcon(stage: Stage) {
  <span class="stage-icon" data-state={stage}>
    match stage {
      :reopened => <Icon name={icons.circle_dot}/>
      :to_judge => <Icon name={icons.circle}/>
      :not_run => <Icon name={icons.circle_dashed}/>
      :needs_runs => <Icon name={icons.repeat}/>
      :differs => <Icon name={icons.equal_not}/>
      :matches => <Icon name={icons.equal}/>
      :cant_run => <Icon name={icons.ban}/>
    }
  </span>
}

pub view StageBadge(stage: Stage) {
  <span class="pill" data-state={stage}><StageIcon stage={stage}/>{stage.title}</span>
}

pub view StatusBadge(status: Status) {
  <span class="pill stamp" data-state={status}>
    match status {
      :supported => <Icon name={icons.check}/>
      :not_supported => <Icon name={icons.x}/>
      :inconclusive => <Icon name={icons.equal_approximately}/>
      :open => <Icon name={icons.hourglass}/>
    }
    {status.title}
  </span>
}
