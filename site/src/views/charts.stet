// Two views of the same diminishing returns.
import widgets/tabs
import ../session
import ./curves { Curves }
import ./ranking { Ranking }

table Chart | label: Str {
  curves    | "Curves"
  ranking   | "Hour by hour"
}

pub view Charts() {
  var chart = Chart.curves

  <section class="panel" id="charts">
    <header>
      <h2>"Diminishing returns"</h2>
      <tabs.Tabs
        id="chart"
        aria-label="Charts"
        items={Chart.all}
        selected={@chart}
        on.select={@chart = value}
      >
        view label(choice) { {choice.label} }
      </tabs.Tabs>
    </header>
    <tabs.Panel id="chart">
      match @chart {
        _ if session.exercise.areas.is_empty() => <p class="note">
          "Each area will have its curve here."
        </p>
        :curves => <Curves/>
        :ranking => <Ranking/>
      }
    </tabs.Panel>
  </section>
}
