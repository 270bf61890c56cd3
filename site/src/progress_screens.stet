// A cashier's own results, and the same report as their supervisor sees it.
import icons { Icon }
import ../../src/progress
import ./layout { Shell }
import ./report { ReportBody }

view MyProgress() at "/progress" in Shell {
  live report = await Server.progress.mine()

  <title>"My progress"</title>
  <main class="flow">
    <header>
      <hgroup>
        <h1>"My progress"</h1>
        <p>"Your supervisors can see this. Other cashiers can't."</p>
      </hgroup>
      <a class="button primary" href="/"><Icon name={icons.calculator}/>"Keep practicing"</a>
    </header>
    <ReportBody report={@report}/>
  </main>
}

view CashierProgress(id: Text) at "/team/{id}" in Shell {
  live report = await Server.progress.of_cashier(id)

  <title>{@report.name}</title>
  <main class="flow">
    <header>
      <h1>{@report.name}</h1>
      <a class="button ghost" href="/team"><Icon name={icons.arrow_left}/>"Whole team"</a>
    </header>
    <ReportBody report={@report}/>
  </main>
}
