import ./curves { Curves }

pub view Charts() {
  <section class="panel" id="charts">
    <header><h2>"Diminishing returns"</h2></header>
    <Curves/>
  </section>
}
