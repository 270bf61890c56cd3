// The first screen, where anyone can practice.
import ../../share/percent
import ../../src/account
import ../../src/drill { Drill, ReceiptLine }
import ./item_label { ItemLabel }
import ./kept { CheckTime, KeptMeaning }
import ./layout { Shell }
import ./meters { Bar, Streak }
import ./season_note { SeasonNote }
import ./till { Till }

view PracticeScreen() at "/" in Shell {
  live current = await Server.drill.current()
  live is_supervisor = await Server.account.is_supervisor()
  live has_produce = @current.prompt is not none

  <title>"Practice"</title>
  <main class="flow">
    <h1 class="sr-only">"Practice"</h1>
    <div class="practice">
      if @has_produce { <CoverageMeter current={@current}/> }

      // A prompt stays on the till even if the list is emptied.
      <Till next={@current.prompt}/>
      if @has_produce {
        <section><KeptMeaning/><SeasonNote/></section>
        <ToLearn current={@current}/>
        <Receipt lines={@current.receipt}/>
      }
    </div>
    if not @has_produce {
      <div class="empty">
        <h2>"There's nothing to practice yet"</h2>
        if @is_supervisor {
          <p>"Enter your fruits and vegetables, and the drill will start with the best sellers."</p>
          <a class="button primary" href="/produce">"Enter produce"</a>
        } else {
          <p>"The drill will start here as soon as your supervisor has entered the produce."</p>
        }
      </div>
    }
  </main>
}

view CoverageMeter(current: Drill) {
  live coverage = current.coverage
  live retention = current.retention

  <section class="coverage" aria-label="Your coverage">
    if @coverage.all_sales == 0 {
      <p>"There are no sales counts yet."</p>
    } else {
      <div class="shares">
        <p>
          <strong>{percent.text(@coverage.known_sales, @coverage.all_sales)}</strong>
          " of produce sales you could ring up"
        </p>
        <p>
          <strong>{percent.text(@retention.kept_sales, @coverage.all_sales)}</strong>
          " kept: still right at a later check"
        </p>
      </div>
    }
    <Bar part={@coverage.known_sales} whole={@coverage.all_sales}/>
    <div class="counts">
      <small>
        "You know {@coverage.known_items} of {@coverage.all_items.with_noun("item", "items")}."
      </small>
      <small class.due={@retention.checks_due > 0}>{kept.checks_due(@retention.checks_due)}</small>
    </div>
    <div class="check-note">
      if current.to_learn.is_empty() and @retention.checks_due == 0 {
        <p class="caught-up">
          <b class="success">"You're caught up."</b>
          if @retention.next_check is some(at) { " Next check: " <CheckTime at={at}/> }
        </p>
      }
    </div>
  </section>
}

view ToLearn(current: Drill) {
  <section class="to-learn">
    <h2>"Best sellers to learn"</h2>
    if current.to_learn.is_empty() and current.retention.checks_due > 0 {
      <p>"You know every code. Pass your checks to keep them."</p>
    } else if current.to_learn.is_empty() {
      <p>"You know every code. Keep going to review the ones that you haven't seen for longest."</p>
    } else {
      <p class="muted">"Get one right twice running, and its share is yours."</p>
      <ol class="list">
        for item in current.to_learn {
          <li>
            <div><ItemLabel name={item.name}/></div>
            <span class="number muted">
              {percent.text(item.weekly_sales, current.coverage.all_sales)}
            </span>
            <Streak streak={item.streak}/>
          </li>
        }
      </ol>
    }
  </section>
}

view Receipt(lines: List<ReceiptLine>) {
  <section class="receipt code">
    <h2>"Your last answers"</h2>
    if lines.is_empty() { <p>"Nothing rung up yet"</p> }
    <ol>
      for line in lines {
        <li>
          <span>{line.name}</span>
          match line.outcome {
            :right => <b class="success">"right"</b>
            :learned => <b class="success">"learned"</b>
            :remembered => <b class="success">"check passed"</b>
            :charged_for(other) => <b class="danger">"rang up {other}"</b>
            :no_such_code => <b class="danger">"no such code"</b>
            :passed => <b>"didn't know"</b>
          }
        </li>
      }
    </ol>
  </section>
}
