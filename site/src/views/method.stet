pub view Method() {
  <section class="panel">
    <header><h2>"How it's worked out"</h2></header>
    <p>
      <b>"Spotting. "</b>
      "In an hour, a team sweeps searchers × speed × width. "
      "The chance of spotting a walker who is there is 1 − e"
      <sup>"−swept ÷ size"</sup>
      ", so sweeping an area's whole size once gives only 63%."
    </p>
    <p>
      <b>"Planning. "</b>
      "The chance of a find is that times the area's likelihood. "
      "With no walks, each hour in turn goes where it adds the most, which can leave an area with none."
    </p>
    <p>
      <b>"Walking. "</b>
      "A team walks whenever it goes to an area that it isn't in, which uses its hours and finds nobody. "
      "Orders are then improved until no one team could do better, nor any two if there are up to eight. "
      "That can fall a little short of the best."
    </p>
    <p>
      <b>"Finding nothing. "</b>
      "The area keeps the part of its likelihood that the search could have missed, "
      "and then all are scaled to make 100% again. "
      "If the search was next in the teams' orders, the rest of the plan stands, as it allowed for that."
    </p>
    <p class="note">
      "This is for exercises, and not for real searches. It takes the walker to be staying put, "
      "and each area to be evenly hard. The example's places and figures are made up."
    </p>
  </section>
}
