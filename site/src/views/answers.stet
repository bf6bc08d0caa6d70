// Small pieces that every step of an inspection uses.
import widgets/menus
import ../rules/finding { Finding }
import ../rules/survey { Answer, Obstacle }
import ../rules/wording { euros }
import ./tones { tone_of }

pub view VerdictBadge(finding: Finding, shows_amount: Bool = true) {
  tone = tone_of(finding.verdict)

  <span
    class="badge verdict"
    class.danger={tone == :charged}
    class.warning={tone == :noted}
    class.success={tone == :clear}
  >
    {finding.verdict.label}
    if shows_amount and finding.verdict.is_chargeable { " {euros(finding.amount())}" }
  </span>
}

pub fn obstacle_in<T>(answer: read Answer<T>?) -> Obstacle? {
  if answer is some(:skipped(obstacle)) { obstacle } else { none }
}

// Says why something couldn't be examined. Choosing no reason takes that back. A plain select would
// choose at each arrow key, and so wipe out the answer.
pub view ObstacleField(what: Str, obstacle: Obstacle?, choices: [Obstacle], on.choose: Obstacle?) {
  <menus.Select aria-label="Why {what} couldn't be examined">
    view label() {
      <span class="clipped">{obstacle?.label else "Couldn't examine it…"}</span>
    }

    if obstacle is not none {
      <menus.Option selected={false} on.click={on.choose(none)}>"Check it after all"</menus.Option>
    }
    for choice in choices {
      <menus.Option selected={choice == obstacle} on.click={on.choose(choice)}>
        {choice.label}
      </menus.Option>
    }
  </menus.Select>
}
