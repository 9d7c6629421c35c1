// A claim with its status and each of its comparisons.
import icons { Icon }
import ./badges { StageIcon, StatusBadge }
import ../notebook
import ../rules/account { Account, accounts_of }
import ../rules/agenda { Standing }
import ../rules/conclusion { Side }
import ../rules/reasons { reason_for }

// Any children go at the end of the heading.
pub view ClaimSection(standing: Standing, children: view(), ...article) {
  live accounts = accounts_of(standing.conclusion, notebook.current.experiments)

  <article ...>
    <header>
      <div>
        <p class="eyebrow">"Claim {standing.number} · {standing.conclusion.basis.title}"</p>
        <h3>{standing.conclusion.statement}</h3>
        <p class="muted reason">{reason_for(standing, notebook.current.experiments)}</p>
      </div>
      <StatusBadge status={standing.status}/>
      children()
    </header>
    <ul>
      for i, told in @accounts key i { <ComparisonLine told={told}/> }
    </ul>
  </article>
}

view ComparisonLine(told: Account) {
  <li>
    <b class="outcome" data-outcome={told.outcome}>{told.outcome.title}</b>
    <div>
      <p class="sentence">
        <SideName side={:experiment(told.comparison.left)} name={told.left}/>
        " {told.verb} "
        <SideName side={told.comparison.right} name={told.right}/>
      </p>
      <p class="numbers">
        <span>"Printed " <mark>{told.printed}</mark></span>
        <span>"Measured " <span class="measured">{told.measured}</span></span>
        if told.interval is some(ends) {
          <span>"95% interval " <span class="interval">{ends}</span></span>
        }
      </p>
      for caution in told.cautions {
        <p class="caution"><Icon name={icons.triangle_alert}/>" {caution}"</p>
      }
    </div>
  </li>
}

view SideName(side: Side, name: Str) {
  if side is :experiment(id) and notebook.current.experiments.get(id) is some(experiment) {
    <a href="?result={id}" data-tip={experiment.stage().title}>
      <StageIcon stage={experiment.stage()}/>{name}
    </a>
  } else {
    <b>{name}</b>
  }
}
