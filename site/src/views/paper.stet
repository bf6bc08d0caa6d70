// A deposit statement as a document, before it's signed and after.
import ../rules/corrections { Correction }
import ../rules/finding { Subject }
import ../rules/statement { Cause, FollowUp, Heading, Hold, Line, Outcome, Statement }
import ../rules/wording { euros, full_date }
import ./answers { VerdictBadge }
import ./split { Split }

// `response` draws the skipper's side of a charge, given the line and its position.
// `hold_response` draws what can be done about an open hold.
pub view Paper(
  heading: Heading,
  statement: Statement,
  lists_unexamined: Bool = true,
  response: view(Size, Line),
  hold_response: view(Hold),
  children: view(),
) {
  live settlement = statement.settlement()
  live signed = statement.as_signed().settlement()
  live excused = statement.lines.filter(line => {
    not line.finding.verdict.is_chargeable
      and (line.finding.verdict != :not_examined
        or (lists_unexamined and not is_shown_above(statement, line.finding.subject)))
  })

  <article class="paper">
    <header>
      <h2>"Deposit statement"</h2>
      <p class="muted">
        <strong>{heading.name}</strong>" {heading.model}"<br/>
        "{statement.skipper}, {full_date(statement.left_on)} to {full_date(statement.returned_on)}"
      </p>
    </header>
    <Split settlement={@settlement}/>
    if (@signed.charged, @signed.held) != (@settlement.charged, @settlement.held) {
      <p class="signed-for">
        "{statement.skipper} signed for {euros(@signed.charged)} charged, {euros(@signed.held)} held and a refund of {euros(@signed.refund)}."
      </p>
    }
    if @settlement.waived > 0 {
      <p class="alert waived">
        "A further {euros(@settlement.waived)} is beyond the deposit, and isn't charged."
      </p>
    }
    if not statement.corrections.is_empty() { <Corrections corrections={statement.corrections}/> }
    <section class="charges">
      <h3>"Charges"</h3>
      if not statement.lines.any(line => line.finding.verdict.is_chargeable) {
        <p class="muted">"There are none."</p>
      }
      for position, line in statement.lines
          if line.finding.verdict.is_chargeable
          key line.finding.subject {
        <Item line={line}>response(position, line)</Item>
      }
    </section>
    if statement.has_open_hold() {
      <section class="holds">
        <h3>"Awaiting a check"</h3>
        <p class="awaiting">{about_holds(statement)}</p>
        for hold in statement.open_holds() key hold.subject {
          <div class="item">
            <strong>{hold.title}</strong>
            <span class="amount disputed">"{euros(hold.amount)} hold"</span>
            if statement.lines.first_where(it => it.finding.subject == hold.subject) is some(line) {
              <p class="muted">"At the return: {line.reason}"</p>
            }
            hold_response(hold)
          </div>
        }
      </section>
    }
    if not statement.follow_ups.is_empty() { <FollowUps follow_ups={statement.follow_ups}/> }
    if not @excused.is_empty() {
      <section class="excused">
        <h3>"Noted, and not charged"</h3>
        for line in @excused key line.finding.subject { <Item line={line}/> }
      </section>
    }
    children()
  </article>
}

// What wasn't examined is listed with its hold, and then with the later check that decides it.
fn is_shown_above(statement: Statement, subject: Subject) -> Bool {
  statement.open_holds().any(hold => hold.subject == subject)
    or statement.follow_ups.any(
      it => it.act is :check(report) and report.outcomes.any(outcome => outcome.subject == subject)
    )
}

fn about_holds(statement: Statement) -> Text {
  (awaiting, asked) =
    (statement.settlement().awaiting, statement.holds.sum(hold => hold.awaiting()))
  cover = if awaiting < asked {
    " That's all that the deposit has left for holds of {euros(asked)}."
  } else {
    ""
  }

  last_day = full_date(statement.last_day_to_check())
  "{euros(awaiting)} of what's held awaits a check by {last_day}.{cover} What isn't claimed by then, or by her next departure, is released."
}

view Corrections(corrections: [Correction]) {
  <section class="corrections">
    <h3>"Corrections to the deposit"</h3>
    <ol>
      for at, correction in corrections key at {
        <li class="item">
          <strong>"{euros(correction.from)} to {euros(correction.to)}"</strong>
          <p class="muted">
            "{full_date(correction.day)}, by {correction.corrected_by}: “{correction.reason}”"
          </p>
        </li>
      }
    </ol>
  </section>
}

view FollowUps(follow_ups: [FollowUp]) {
  <section class="follow-ups">
    <h3>"Since the handback was signed"</h3>
    <ol>
      for at, follow_up in follow_ups key at {
        day = full_date(follow_up.day)
        <li class="item">
          match follow_up.act {
            :lowering(it) => {
              <strong>"{it.title} lowered from {euros(it.from)} to {euros(it.to)}"</strong>
              <p class="muted">"{day}, by {it.lowered_by}: “{it.reason}”"</p>
            }
            :release(it) => {
              <strong>"{it.title}: {euros(it.amount)} hold released"</strong>
              <p class="muted">"{day}, {because(it.cause)}"</p>
            }
            :check(report) => {
              <strong>"Later check: {report.examined.join(", ")}"</strong>
              <p class="muted">"{day}, by {report.checker}"</p>
              for row, outcome in report.outcomes key row { <p>{in_words(outcome)}</p> }
            }
          }
          if follow_up.refunded > 0 {
            <span class="refunded">"{euros(follow_up.refunded)} back"</span>
          }
        </li>
      }
    </ol>
  </section>
}

pub fn in_words(outcome: Outcome) -> Text {
  Outcome { title, seen, hold, claimed, .. } = outcome
  if hold == 0 { return "{title}: {seen}. With no hold, nothing is claimed." }
  "{title}: {seen}. Of its {euros(hold)} hold, {euros(claimed)} is claimed and {euros(hold - claimed)} released."
}

fn because(cause: Cause) -> Text {
  match cause {
    :time => "as the seven days for a check had passed"
    :departure => "as her next departure was signed"
    :repair => "as its repair was logged"
    :by_hand(name) => "by {name}"
  }
}

view Item(line: Line, children: view()) {
  <div class="item">
    <div class="row">
      <strong>{line.title}</strong><VerdictBadge finding={line.finding} shows_amount={false}/>
    </div>
    if line.finding.verdict.is_chargeable {
      <span class="amount" class.disputed={line.is_disputed()}>
        if line.is_disputed() {
          "{euros(line.disputed())} disputed"
        } else {
          {euros(line.charged())}
        }
      </span>
    }
    <p class="muted">
      {line.reason}
      if line.claimed() < line.finding.amount() {
        " That's {euros(line.finding.amount())}, but only the {euros(line.claimed())} that was held is claimed."
      }
      if line.lowered_to is some(lowered) { " Since lowered to {euros(lowered)}." }
    </p>
    children()
  </div>
}
