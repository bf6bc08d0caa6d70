// Small pieces that every step of an inspection uses.
import ../rules/finding { Finding }
import ../rules/survey { Answer, Obstacle }
import ../rules/wording { euros }
import ./tones { tone_of }

pub view VerdictBadge(finding: Finding, shows_amount: Bool = true) {
  tone = tone_of(finding.verdict)

  <span
    class="badge verdict"
    class.danger={tone == :charged}
    class.warning={tone == :noted}
    class.success={tone == :clear}
  >
    {finding.verdict.label}
    if shows_amount and finding.verdict.is_chargeable { " {euros(finding.amount())}" }
  </span>
}

pub fn obstacle_in<T>(answer: read Answer<T>?) -> Obstacle? {
  if answer is some(:skipped(obstacle)) { obstacle } else { none }
}

// Says why something couldn't be examined. Choosing no reason takes that back.
pub view ObstacleField(what: Str, obstacle: Obstacle?, choices: [Obstacle], on.choose: Obstacle?) {
  <select
    aria-label="Why {what} couldn't be examined"
    value={obstacle}
    on.change={on.choose(value)}
  >
    <option value="">
      if obstacle is none { "Couldn't examine it…" } else { "Check it after all" }
    </option>
    for choice in choices { <option value={choice.name}>{choice.label}</option> }
  </select>
}
